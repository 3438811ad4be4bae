# Speech Sound Guessing Coach

In this phonetics game, students guess a secret word and learn, for each sound, whether its voicing, place and manner match. Give the coach your words, and it prints a decision tree with as few guesses in the worst case as it can find, and the hardest secrets.

## Running it

    stet build
    tmp/main lessons/rhymes.txt

With no file, it reads standard input. That lesson is:

    [sounds]
    # symbol, voicing, place and manner
    p  voiceless  bilabial  stop
    b  voiced     bilabial  stop
    t  voiceless  alveolar  stop
    k  voiceless  velar     stop
    s  voiceless  alveolar  fricative
    i  voiced     front     high

    [words]
    pea  p i
    bee  b i
    tea  t i
    key  k i
    sea  s i
    see  s i

And the coach prints:

    No reply can tell these words apart, so each line counts as one secret:
      sea / see

    Every secret is found within 3 guesses. The average over 5 secrets is 2.00.
    No strategy has a better worst case.

    A reply has three marks for each sound of the guess: V, P and M if its voicing,
    place and manner match the secret's sound in that position, and a dot if not.

    Start with pea  (5 left)
    ├─ V.M VPM → tea  (2 left)
    │  └─ V.M VPM → key
    ├─ V.. VPM → sea / see
    └─ .PM VPM → bee

    The hardest secrets take 3 guesses:
      key: pea → tea → key

Make the guess, find the reply among its branches, and make the guess beside it, until one is right. A guess marked "just for the clue" can't be the secret, but sorts the words that can.

The symbols and the features' values are yours to choose, one word each. Words may have any length, and `#` starts a comment. lessons/english.txt has the sounds of English to start from.

The search stops when no shallower tree is possible, or when its effort runs out, and says which. `--effort N` allows one or two seconds for each unit, and is 10 by default. `--effort 0` keeps the first tree.

The exit code is 1 for a mistake in the lesson, 2 for a wrong option or a file that can't be read, and 3 if output was lost.

## How it works

| In src/ | |
|-|-|
| game | The rules: three bits for each sound |
| lesson, answers | Reading the file, and grouping the words that sound alike |
| replies | The table, with 16 bits for each guess and secret, and splitting bitsets by it |
| ratings | Vector loops that try 32 guesses at once |
| search, knots | A greedy plan and then shallower ones, pruned by a counting bound and by small sets that are known to be too hard |
| tree, report | Growing the plan into a tree by the plain rules, and printing it |

These were measured on four cores, with made-up lists over English sounds. Each tree was shown to be the shallowest.

| Words | Time | Memory |
|-|-:|-:|
| 5,000 of three sounds | 0.3 s | 60 MB |
| 10,000 of mixed lengths | 1 s | 230 MB |
| 20,000 of mixed lengths | 5 s | 950 MB |

A list that's crowded with very short words can use up all of the effort. The table has room for 65,536 words that sound different, which take about a minute and 9 GB.

## What's proved and what's tested

Proved, for every tree that gets built:
- A reply's marks say truly which features match, for each sound of the guess.
- Each word is in one group, with just the words whose sounds have the same features. Some reply tells apart any two words from different groups.
- The branches under every guess divide its other candidates exactly by reply, with none lost or repeated.
- Following the tree reaches every secret's group within the tree's stated number of guesses.

Only tested:
- The packed table, the bitset splits and the vector loops, against plain versions.
- That the search finishes, and that "no strategy has a better worst case". On small lists, it's compared with trying every strategy.
- Reading the lesson, and the printed text. A script follows the printed tree to every secret, for lists of up to 10,000 words, and checks the hardest ones.

Checked on every run: that the search has chosen a guess for every branch.
