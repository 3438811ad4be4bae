# Speech Sound Guessing Coach

In this phonetics game, students guess a secret word and learn, for each sound, whether its voicing, place and manner match. Give the coach your words, and it prints a decision tree with as few guesses in the worst case as it can find, and the hardest secrets. Give it the guesses so far too, and it prints what's left and how to go on. You can also name the tree's first guess.

## Running it

    stet build
    tmp/main lessons/rhymes.txt

With no file, it reads standard input. That lesson is:

    [sounds]
    # symbol, voicing, place and manner
    p  voiceless  bilabial  stop
    b  voiced     bilabial  stop
    t  voiceless  alveolar  stop
    k  voiceless  velar     stop
    s  voiceless  alveolar  fricative
    i  voiced     front     high

    [words]
    pea  p i
    bee  b i
    tea  t i
    key  k i
    sea  s i
    see  s i

And the coach prints:

    No reply can tell these words apart, so each line counts as one secret:
      sea / see

    Every secret is found within 3 guesses. The average over 5 secrets is 2.00.
    No strategy has a better worst case.

    A reply has three marks for each sound of the guess: V, P and M if its voicing,
    place and manner match the secret's sound in that position, and a dot if not.

    Start with pea  (5 left)
    ├─ V.M VPM → tea  (2 left)
    │  └─ V.M VPM → key
    ├─ V.. VPM → sea / see
    └─ .PM VPM → bee

    The hardest secrets take 3 guesses:
      key: pea → tea → key

Make the guess, find the reply among its branches, and make the guess beside it, until one is right. A guess marked "just for the clue" can't be the secret, but sorts the words that can.

The symbols and the features' values are yours to choose, one word each. Words may have any length, and `#` starts a comment. lessons/english.txt has the sounds of English to start from, and no two of them have the same features.

Four likely slips make a valid lesson, so the coach won't warn you of them:
- A misspelled value, such as `bilabal`, is a new value that doesn't match `bilabial`.
- A `#` that's meant as a word boundary, as in `ice-cream aɪ s # k ɹ i m`, starts a comment and cuts the word short.
- A word of three sounds that's put under `[sounds]` is read as a sound.
- A name ends at its first space. With the English sounds, `plan b p l æ n b i` is the word `plan`, with seven sounds that begin with b. Write `plan-b` instead.

The search stops when no shallower tree is possible, or when its effort runs out, and says which. `--effort N` is 10 by default. A unit is a fixed amount of searching. It takes under a tenth of a second on a large vocabulary with many short words, and up to about two seconds on others. `--effort 0` keeps the first tree.

A "heed, hid, head" lesson, whose words differ only in one feature of one sound, needs a guess for each of them. The coach sees that at once, even among other words. But other small lessons can still use up all of the effort, which takes about 20 seconds by default. That happens when the tree is some 20 guesses deep for another reason: say, 20 vowels that each have their own place and their own manner, or 60 words that each have two of 30 vowels. `--effort 0` prints a tree for them at once.

`--secret` and `--start`, which are described below, may each be given only once.

The exit code is 1 for a mistake in the lesson or replies that no word fits, 2 for a wrong option, a faulty turn or a file that can't be read, and 3 if output was lost. A closed pipe, as with `| head`, ends it quietly.

## A game in progress

Give each wrong guess and its reply, in order. Any of the lesson's words may be guessed, and marks may be in either case.

    tmp/main --guess "bee ..M VPM" lessons/rhymes.txt

The coach searches afresh from there, and prints:

    1. bee  ..M VPM  (2 left)

    Still possible:
      tea
      key

    Every secret is found within 2 more guesses. The average over 2 secrets is 1.50.
    No strategy has a better worst case.

    A reply has three marks for each sound of the guess: V, P and M if its voicing,
    place and manner match the secret's sound in that position, and a dot if not.

    Go on with tea  (2 left)
    └─ V.M VPM → key

    The hardest secrets take 2 more guesses:
      key: tea → key

With `--secret`, give just the words, and the coach works out the replies. Until a guess is right, it prints just what typing those replies would, and an error about the secret never shows it, so the class can watch its output.

    tmp/main --secret key --guess bee --guess tea --guess key lessons/rhymes.txt

    1. bee  ..M VPM  (2 left)
    2. tea  V.M VPM  (1 left)
    3. key  (right)

If no word fits the replies, the coach looks for a single mark that may be wrong:

    tmp/main --guess "bee ..M VPM" --guess "pea V.. VPM" lessons/rhymes.txt

    1. bee  ..M VPM  (2 left)
    2. pea  V.. VPM  (0 left)

    No word fits all of these replies.
    These would fit if one mark were different:
      tea: guess 2 would get V.M VPM
      key: guess 2 would get V.M VPM
      sea / see: guess 1 would get ... VPM

## Starting with your own word

`--start` makes any of the lesson's words the tree's first guess. The coach chooses the later guesses, for the best worst case that it can find after yours.

    tmp/main --start tea lessons/rhymes.txt

The report is the usual one, and its tree is:

    Start with tea  (5 left)
    ├─ VP. VPM → sea / see
    ├─ V.M VPM → pea  (2 left)
    │  └─ V.M VPM → key
    └─ ..M VPM → bee

In a game in progress, it answers "What if we tried this one?" Your word is the next guess, and not a turn, and it's used even if it's ruled out or tells you nothing.

    tmp/main --guess "bee ..M VPM" --start pea lessons/rhymes.txt

    Go on with pea  (2 left, just for the clue)
    └─ V.M VPM → tea  (2 left)
       └─ V.M VPM → key

That takes a guess more than going on with tea, so the verdict is "No strategy that starts with your word has a better worst case." You get that line when another first guess does better, or the effort ran out before the coach could tell. "No strategy has a better worst case." still means that no first guess at all does better.

## How it works

| In src/ | |
|-|-|
| game | The rules: three bits for each sound |
| lesson, answers | Reading the file, and grouping the words that sound alike |
| history, turns, progress | A game in progress: reading its guesses and `--start`, finding the secrets that fit or nearly fit, and printing those |
| lexicon, splits | Packing a reply into 16 bits, and splitting candidates into a bitset for each reply |
| replies | The table of every guess's reply to every secret, with a bit for each mark. Secrets that agree in a feature share that row, and guesses that start alike share a lane |
| rankings | The order in which guesses are tried, from ratings or crowds, and the counting bound |
| ratings, tallies | Vector loops that rate 512 guesses at once from the table, for a small set of candidates |
| crowds | Counting packed replies for a large set, only as far as it takes to find the best guess |
| greedy, search, plans, knots | A greedy plan and then shallower ones, pruned by the counting bound and by small sets that are known to be too hard |
| families | Finding the sets of words that differ in just one feature of one sound, and so need a guess each |
| tree | Growing the plan into a tree by the plain rules, and what it means to follow one |
| games, report, outline | Summing up the tree's games, and printing it all |
| strategies | What "no strategy can" means, and the reasons for it that the search uses. It's only for proofs |
| proofs/ | The lemmas behind the other modules' claims. You don't need them to read the code |

`bench/time.sh` times a build on three made-up vocabularies of each kind below. These figures are from four cores with AVX-512, at the default effort. With only AVX2, the times are about a third longer.

| Words | Time | Memory |
|-|-:|-:|
| 6,000 of one syllable | 0.1 to 0.3 s | 10 MB |
| 10,000 of one to four syllables | 0.05 s | 10 MB |
| 20,000 of one to four syllables | 0.2 to 0.5 s | 18 MB |

A list that's crowded with very short words can use up all of the effort, as one of those of 20,000 does. So can thousands of words with few short ones among them, which then take up to 10 seconds. The table has room for 65,536 words that sound different. A vocabulary of that size takes about a second and 40 MB, or 20 seconds if it has no short words. Most of that is for the first tree, which `--effort` doesn't limit. The first tree is also slow if thousands of words can only be tried one by one: 6,000 such words take 100 seconds.

A game in progress on 20,000 words of one to four syllables usually takes about 0.03 s. After a guess of one or two sounds, which leaves half of them, it can take as long as the whole tree, or longer. With `--start`, a run takes about as long as without, or up to twice as long if the word tells little.

## What's proved and what's tested

The proofs hold for every lesson, and count a group of sound-alikes as one secret. In a game in progress, those about the tree and its report are about the secrets still possible, counting from now, and a strategy may still guess any of the teacher's words.

They share two gaps. They say nothing about a run that crashes or doesn't finish. And they cover the command's steps one at a time. It's only tested that the command reads your words and options rightly, hands them and each result on to the next step, and prints it all.

Proved about the game and the tree:
- A reply's marks say truly which features match, for each sound of the guess.
- Each word is in one group, with just the words whose sounds have the same features. Some reply tells apart any two words from different groups.
- The branches under every guess divide its other candidates exactly by reply, with none lost or repeated.
- Following the tree reaches every secret within its worst-case number of guesses, and some secret takes that many.
- With `--start`, the tree that's drawn begins with your word.

Proved about the report:
- The list of sound-alikes has just the groups of more than one word.
- The drawing has a line for each of the tree's branches, with its reply, its guess and how many candidates are left.
- The summary is made from the tree's true worst case, and the true total of guesses over all of the secrets.
- The hardest secrets are just those that take the most guesses, in the lesson's order, each with the guesses that lead to it.
- "No strategy has a better worst case." is true of every strategy that guesses only the teacher's words, whatever its first guess, and even with `--start`.
- "No strategy that starts with your word has a better worst case." is true of every such strategy that starts with your word.
- If the search stops early, no strategy beats the lowest worst case that it hasn't ruled out. With `--start`, that's only of the strategies that start with your word.

Proved about a game in progress:
- The secrets still possible are exactly those that weren't guessed and would have given every reply. Their list has just those, in the lesson's order, and the tree is for just those.
- The count that's worked out for each turn is of the secrets that fit it and all before it.
- The replies that `--secret` works out are true, so the real secret is never dropped. A guess is taken as right just when it's the secret or sounds like it.
- A word is found to be one mark away just when it wasn't guessed, and changing a single mark of one reply would make it fit. The turn that's found is the one with that mark.

Proved about the search's shortcuts, which the verdicts rest on, for any number of words of any length:
- The packed replies, and the table of them, tell two secrets apart just when a student could.
- Splitting candidates by a guess gives one part for each wrong reply, with just the candidates that give it.
- For a small set of candidates, the search counts exactly the pairs that each guess tells apart. For a large set, less is proved: if its best guess leaves some pair together, so does every other guess that it's still considering.
- The search remembers small sets of words that take too many guesses. It only uses one to give up on candidates that include all of it, or on a guess that gets the same reply from all of it.
- No guess singles out more than one of the words that differ only in one feature of one sound, so they need a guess each. That every such set of nine or more is found is only tested.

Proved about reading a lesson: most words' lines are read in a quick way, and the others in a full way. The quick way either leaves the line to the full way, having changed nothing, or adds one word with a new spelling, and the listed sound for each of its symbols.

Only tested:
- That the full way would find the same spelling and symbols as the quick way, since that depends on Unicode's tables. The two ways are compared on every character, and on every line of up to five pieces from a set of awkward ones. The rest of reading a lesson is only tested too, apart from looking up a word's sounds.
- Reading `--guess`, `--secret` and `--start`: finding their words, reading the marks, and every refusal. Drawn command lines check that a second `--secret` or `--start` is refused, and that no error about `--secret` shows its word.
- Printing the turns, the right guess and the words that are one mark away, and that `--secret` prints just what its true replies would. The code that prints is only given the secret once it's guessed. A script plays 63 games in all of those ways, on lists of up to 5,000 words, and follows each printed tree.
- That a game in progress is usually quicker than the whole tree. A script times eleven on 20,000 words.
- The wording of the summary, the verdict and the headings, and the numbers as they're printed there, including working out the average from the total.
- The order of a guess's branches, and of the report's parts. A script follows the printed tree to every secret, for lists of up to 10,000 words, and checks the hardest ones.
- That the search finishes, and that with enough effort it finds the shallowest tree and says so. It's compared with trying every strategy, on lists of up to 110 words and words of up to 26 sounds, and for some of the secrets of lists of up to 50.
- That with enough effort it finds the shallowest tree after `--start`, and says that no strategy does better whenever that's so. It's compared with trying every strategy, on lists of up to 40 words. A script follows 72 such trees, on lists of up to 5,000 words.
- That the effort limits the time. A script times one unit on 31 vocabularies of different kinds.
- That a "heed, hid, head" lesson is settled quickly. A script gives two seconds to each of two kinds with 3 to 40 vowels, with turns and `--start` too, and the steps are counted on drawn lessons of other kinds.
- Which guess is tried first. That's compared with a plain ranking, on both sides of the limits on a set's size and its words' length at which the method changes.
- That tuning changed no answer. On small lists, and a few of over 1,000 words, the tree and the effort spent are compared with those of the plain search in src/plain.tests. For ten whole vocabularies, a script compares the output with what the untuned program printed.

Checked on every run: that the search has chosen one of the teacher's words for every branch with more than one candidate, and that every index and number fits.
