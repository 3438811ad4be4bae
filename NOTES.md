# Notes

## Open questions
- **Does guessing a sound-alike win?** No reply tells "knight" from "night", so they count as one answer, and guessing either finds both. A class that wants the very spelling has to try the rest of the group, and the stated number doesn't count those guesses. With lessons/english.txt, that goes for "sheep" and "ship" too.
- **What is the reply when the words differ in length?** Sounds are compared by position, from the start. A guessed sound past the secret's end matches in nothing. Students aren't told the secret's length, but they are told when a guess is right.
- **May a word be guessed after it's ruled out?** Yes. Any of the teacher's words may be guessed at any turn, and no other word may.
- **Must the table keep a separate entry for every guess and secret?** No. It has every reply, a bit for each mark, but words that agree in a feature share those bits. A reply is packed into a 16-bit integer when candidates are split or counted by it. A separate entry for each pair would take 800 MB for 20,000 words.
- **Should the coach warn of a lesson that's valid but probably a slip?** It doesn't. A misspelled value, such as `bilabal`, is a new value that matches no other. A `#` that's meant as a word boundary, as in `ice-cream aɪ s # k ɹ i m`, starts a comment and cuts the word short. A word of three sounds that's put under `[sounds]` is read as a sound. Warnings could catch these, but would fire on some good lessons too.

## Rules that must always hold
1. A reply says truly, for each sound of my guess, whether its voicing, place and manner match the secret's.
2. If I follow the tree, I reach the secret within the stated number of guesses, and some secret takes that many.
3. Words that no reply can tell apart are listed together before the tree, and no others are.
4. The branches under a guess divide its remaining candidates exactly, with none lost or repeated.
5. When I'm told that no strategy can do with fewer guesses, none can.

## Other rules
- The search minimizes the worst case of the whole tree. The average is only reported, and a branch with guesses to spare may not be as shallow as it could be.
- The hardest secrets are all those that take the most guesses in the printed tree, in the lesson's order.
- The same lesson and effort give the same output on every machine.
- Case matters in symbols and words, but not in the features' values.
- Invisible characters, such as soft hyphens, are ignored wherever they are, though a spelling is printed with them. Control characters and marks that change the direction of text are refused outside comments.
- A sound has to be listed before a word uses it. Either heading may appear more than once.
- A repeated symbol or spelling is refused, so two pronunciations need two names, such as `read` and `read(past)`.
- A line may end in any way that Unicode allows: LF, CR LF, CR, a vertical tab, a form feed, NEL, or a line or paragraph separator. Each counts in the line numbers.
- Only the first mistake in a lesson is reported, with its line. A lesson with no words is refused.
