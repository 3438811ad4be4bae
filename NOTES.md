# Notes

## Rules that must always hold
In a game in progress, rules 2 to 5 are about the secrets that are still possible, and count guesses from now.

1. A reply says truly, for each sound of my guess, whether its voicing, place and manner match the secret's.
2. Words that no reply can tell apart are listed together before the tree, and no others are.
3. If I follow the tree, I reach the secret within the stated number of guesses, and some secret takes that many.
4. The branches under a guess divide its remaining candidates exactly, with none lost or repeated.
5. When I'm told that no strategy can do with fewer guesses, none can, whatever its first guess. When I'm told that of the strategies that start with my word, none of those can.
6. With `--start`, the tree's first guess is the word that I named.
7. The secrets still possible are exactly those that weren't guessed and would have given every reply. With true replies, the real one is never dropped.
8. The coach never gives the secret away. Until a guess is right, `--secret` prints just what typing its true replies would, and an error about `--secret` never shows the word that I gave it.

## Other rules

### The game
- Guessing a word wins if the secret is one of its sound-alikes, and rules them all out if it isn't.
- Sounds are compared by position, from the start. A guessed sound past the secret's end matches in nothing. Students aren't told the secret's length, but they are told when a guess is right. So a guess that's typed with a reply is a wrong one, even with full marks.
- A word may be guessed even if it's ruled out or was guessed before, but only if it's in the lesson.
- When nothing fits, a word is only suggested if it wasn't guessed at any turn, and a single V, P or M is off in all of the replies together. The same slip in two turns is two marks.

### The tree
- Only the worst case is minimized. The average is just reported, and a branch with guesses to spare may not be as shallow as it could be.
- With two secrets left, the tree guesses the earlier in the lesson, unless that guess is the one that `--start` names.
- The word of `--start` is used however few secrets are left, and the coach may guess it again later. If it can't be the secret, its line has the count and the mark even for one secret: `(1 left, just for the clue)`. It's ignored if the game is won or no word fits.
- With `--start`, the effort goes first to the tree after that word, and what's left to finding out whether another first guess does better. If the search for the tree stops early, the worst case that it names is the least that it couldn't rule out after that word.
- The hardest secrets, and those that are still possible, are listed in the lesson's order.
- A "heed, hid, head" lesson of up to 40 vowels, with one other word or a second word for each vowel, gets its tree within two seconds at the default effort, and is told that no strategy does better. So does a game in progress, and `--start`, except that a start which costs a guess keeps its own verdict.
- The same lesson and effort give the same output on every machine.

### Reading a lesson
- Case matters in symbols and words, but not in the features' values.
- Invisible characters, such as soft hyphens, are ignored wherever they are, though a spelling is printed with them. Control characters and marks that change the direction of text are refused outside comments.
- A sound has to be listed before a word uses it. Either heading may appear more than once.
- A repeated symbol or spelling is refused, so two pronunciations need two names, such as `read` and `read(past)`. A lesson with no words is refused too.
- A line may end in any way that Unicode allows: LF, CR LF, CR, a vertical tab, a form feed, NEL, or a line or paragraph separator. Each counts in the line numbers.

### The command line and its errors
- `--guess`, `--secret` and `--start` are read as a lesson's fields are: a word's case matters, but not how its accents are encoded, its invisible characters or the kind of space. There, `#` starts no comment, and a word may start with a dash. Sound-alikes are given by any one of their spellings.
- A second `--secret` or `--start` is a wrong option, even with the same word. The error shows neither word, and names `--secret` if both are repeated. Of several `--effort`s, the last counts.
- Only one mistake is reported: a wrong option, or else the lesson's first mistake with its line, then one in `--secret`, then the first faulty turn, and then one in `--start`. That turn is refused even if no word fits the turns before it, and a `--start` that isn't one of the words is refused even if there's no tree.
