# Speech Sound Guessing Coach

This is a command for teachers of phonetics. In the game that it coaches, students guess a secret word and learn, for each sound, whether its voicing, place and manner match. Give the coach your words, and it prints a decision tree with as few guesses in the worst case as it can find, and the hardest secrets. Give it the guesses so far too, and it prints what's left and how to go on.

## Getting a strategy

Build the coach, and give it a lesson. With no file, it reads standard input.

    stet build
    tmp/main lessons/rhymes.txt

That lesson lists its sounds, and then its words:

    [sounds]
    # symbol, voicing, place and manner
    p  voiceless  bilabial  stop
    b  voiced     bilabial  stop
    t  voiceless  alveolar  stop
    k  voiceless  velar     stop
    s  voiceless  alveolar  fricative
    i  voiced     front     high

    [words]
    pea  p i
    bee  b i
    tea  t i
    key  k i
    sea  s i
    see  s i

The coach prints:

    No reply can tell these words apart, so each line counts as one secret:
      sea / see

    Every secret is found within 3 guesses. The average over 5 secrets is 2.00.
    No strategy has a better worst case.

    A reply has three marks for each sound of the guess: V, P and M if its voicing,
    place and manner match the secret's sound in that position, and a dot if not.

    Start with pea  (5 left)
    ├─ V.M VPM → tea  (2 left)
    │  └─ V.M VPM → key
    ├─ V.. VPM → sea / see
    └─ .PM VPM → bee

    The hardest secrets take 3 guesses:
      key: pea → tea → key

Make the guess, find the reply among its branches, and make the guess beside it, until one is right. A guess marked "just for the clue" can't be the secret, but sorts the words that can.

## Coaching a game in progress

Give each wrong guess and its reply, in order. Any of the lesson's words may be guessed, and marks may be in either case.

    tmp/main --guess "bee ..M VPM" lessons/rhymes.txt

The coach searches afresh from there, and prints:

    1. bee  ..M VPM  (2 left)

    Still possible:
      tea
      key

    Every secret is found within 2 more guesses. The average over 2 secrets is 1.50.
    No strategy has a better worst case.

    A reply has three marks for each sound of the guess: V, P and M if its voicing,
    place and manner match the secret's sound in that position, and a dot if not.

    Go on with tea  (2 left)
    └─ V.M VPM → key

    The hardest secrets take 2 more guesses:
      key: tea → key

With `--secret`, give just the words, and the coach works out the replies. Until a guess is right, it prints just what typing those replies would, so the class can watch its output.

    tmp/main --secret key --guess bee --guess tea --guess key lessons/rhymes.txt

    1. bee  ..M VPM  (2 left)
    2. tea  V.M VPM  (1 left)
    3. key  (right)

An error about the secret never shows it. But put a space or `=` after `--secret`: `--secret:nite` is an unknown option, and its error shows it whole.

If no word fits the replies, the coach looks for a single mark that may be wrong:

    tmp/main --guess "bee ..M VPM" --guess "pea V.. VPM" lessons/rhymes.txt

    1. bee  ..M VPM  (2 left)
    2. pea  V.. VPM  (0 left)

    No word fits all of these replies.
    These would fit if one mark were different:
      tea: guess 2 would get V.M VPM
      key: guess 2 would get V.M VPM
      sea / see: guess 1 would get ... VPM

## Starting with your own word

`--start` makes any of the lesson's words the tree's first guess. The coach chooses the later guesses, for the best worst case that it can find after yours.

    tmp/main --start tea lessons/rhymes.txt

The report is the usual one, and its tree is:

    Start with tea  (5 left)
    ├─ VP. VPM → sea / see
    ├─ V.M VPM → pea  (2 left)
    │  └─ V.M VPM → key
    └─ ..M VPM → bee

In a game in progress, it answers "What if we tried this one?" Your word is the next guess, and not a turn, and it's used even if it's ruled out or tells you nothing.

    tmp/main --guess "bee ..M VPM" --start pea lessons/rhymes.txt

    Go on with pea  (2 left, just for the clue)
    └─ V.M VPM → tea  (2 left)
       └─ V.M VPM → key

That takes a guess more than going on with tea, so the verdict is "No strategy that starts with your word has a better worst case." You get that line when another first guess does better, or the effort ran out before the coach could tell. "No strategy has a better worst case." still means that no first guess at all does better.

## Writing a lesson

The symbols and the features' values are yours to choose, one word each. Words may have any length, and `#` starts a comment. lessons/english.txt has the sounds of English to start from, and no two of them have the same features.

Four likely slips make a valid lesson, so the coach won't warn you of them:
- A misspelled value, such as `bilabal`, is a new value that doesn't match `bilabial`.
- A `#` that's meant as a word boundary, as in `ice-cream aɪ s # k ɹ i m`, starts a comment and cuts the word short.
- A word of three sounds that's put under `[sounds]` is read as a sound.
- A name ends at its first space. With the English sounds, `plan b p l æ n b i` is the word `plan`, with seven sounds that begin with b. Write `plan-b` instead.

## How long it takes

Most lessons take under a second, even with thousands of words. The coach makes a first tree and then searches for a shallower one, until none is possible or its effort runs out, and it says which. `--effort N` is 10 by default, and `--effort 0` keeps the first tree. A unit of effort takes from under a tenth of a second to about two seconds, depending on the lesson.

Some lessons take longer:
- A small lesson whose tree is some 20 guesses deep can use all of the effort, which takes about 20 seconds. One example is 20 vowels that each have their own place and their own manner, and `--effort 0` prints its tree at once. A "heed, hid, head" lesson, whose words differ only in one feature of one sound, is quick, though it needs a guess for each of them.
- Thousands of words with few short ones among them can take up to 10 seconds.
- `--effort` doesn't limit the first tree. That takes 20 seconds for 65,536 words with no short ones, and 100 seconds for 6,000 words that can only be tried one by one.
- With `--start`, a run usually takes about as long as without, or up to twice as long if the word tells little. That isn't a limit: one list of 15,000 words takes 0.2 seconds, and 4.4 when it starts with a word of one vowel.

## When something is wrong

The coach prints one line that says what's wrong. `--secret` and `--start` may each be given only once, and a lesson may have up to 65,536 words that sound different.

The exit code is 1 for a mistake in the lesson or replies that no word fits, 2 for a wrong option, a faulty turn or a file that can't be read, and 3 if output was lost. A closed pipe, as with `| head`, ends it quietly.

## What's proved and what's tested

These are proved for every lesson, with a group of sound-alikes counting as one secret. In a game in progress, the tree is for just the secrets still possible, and counts guesses from now.
- The replies that the coach works out say truly which features match.
- Words are listed together just when no reply can tell them apart.
- The branches under every guess divide its other candidates exactly by reply, with none lost or repeated. The drawing has a line for each branch, and begins with your word if you gave `--start`.
- Following the tree reaches every secret within its worst case, and the hardest secrets are just those that take that many guesses.
- When the coach says that no strategy has a better worst case, or none that starts with your word, none that guesses only the lesson's words does.
- The secrets still possible are exactly those that weren't guessed and would have given every reply. A word is found to be one mark away just when it wasn't guessed, and changing a single mark would make it fit.

The proofs cover the command's steps one at a time, and say nothing about a run that crashes or doesn't finish. That the search has chosen one of your words for every branch, and that every index and number fits, is checked on every run.

These are only tested:
- The coach reads your lesson and options rightly, refuses what's wrong, and hands each result on to be printed.
- `--secret` prints just what its true replies would, and no error about it shows its word.
- The turns, the summary and the headings are printed with the right words and numbers, and the branches are in order. A script follows printed trees to every secret, on lists of up to 10,000 words.
- With enough effort, the search finds the shallowest tree and says so. It's compared with trying every strategy on lists of up to 110 words, or 40 with `--start`.
- The effort limits the time, and a "heed, hid, head" lesson is settled quickly.

## For programmers

A change has to pass `stet prove --thorough` and `stet test --thorough --scripts`. NOTES.md has the rules that must always hold, and the finer ones that aren't given here.

| In src/ | |
|-|-|
| main | The command line, the order of the steps, and the exit codes |
| game | The rules: three bits for each sound |
| lesson, answers | Reading the file, and grouping the words that sound alike |
| history, turns, progress | A game in progress: reading its guesses and `--start`, finding the secrets that fit or nearly fit, and printing those |
| lexicon, splits | Packing a reply into 16 bits, and splitting candidates into a bitset for each reply |
| replies | The table of every guess's reply to every secret, with a bit for each mark. Secrets that agree in a feature share that row, and guesses that start alike share a lane |
| rankings | The order in which guesses are tried, from ratings or crowds, and the counting bound |
| ratings, tallies | Vector loops that rate 512 guesses at once from the table, for a small set of candidates |
| crowds | Counting packed replies for a large set, only as far as it takes to find the best guess |
| plans | What the search proposes: a first guess, and a choice for each set of candidates after it |
| greedy, search, knots | A greedy plan and then shallower ones, pruned by the counting bound and by small sets that are known to be too hard |
| families | Finding the sets of words that differ in just one feature of one sound, and so need a guess each |
| tree | Growing the plan into a tree by the plain rules, and what it means to follow one |
| games, report, outline | Summing up the tree's games, and printing it all |
| strategies | What "no strategy can" means, and the reasons for it that the search uses. It's only for proofs |
| proofs/ | The lemmas behind the other modules' claims. You don't need them to read the code |

Each module's tests are beside it, and those of the whole command are in src/command/. The search is compared with two slow models, which share none of its code: src/exhaustive.tests tries every strategy, and src/plain.tests has to make the same choices in the same number of steps. The scripts in test/ run the built program.

`bench/time.sh` times a build on three made-up vocabularies of each kind below. These figures are from four cores with AVX-512, at the default effort. With only AVX2, the times are about a third longer.

| Words | Time | Memory |
|-|-:|-:|
| 6,000 of one syllable | 0.1 to 0.3 s | 10 MB |
| 10,000 of one to four syllables | 0.05 s | 10 MB |
| 20,000 of one to four syllables | 0.2 to 0.5 s | 18 MB |

One of those lists of 20,000 words is so crowded with very short words that it uses up all of the effort. A vocabulary of 65,536 words takes about a second and 40 MB. A game in progress on 20,000 words usually takes about 0.03 s, but after a guess of one or two sounds, which leaves half of them, it can take as long as the whole tree, or longer.
