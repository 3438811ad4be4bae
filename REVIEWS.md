# Reviews

## 2027-01-08, at 5c3d111 (after `--start`)

**No bug found.**

### What I tried
- About 270,000 runs on 67,000 random lessons of 1 to 2,000 words, against a model written for this review. They mixed `--start`, `--guess`, `--secret`, wrong marks and efforts of 0, 1 and 10, with sound-alikes, near-rhymes, long shared prefixes and words of up to 43 sounds. The model checked every turn, list, branch, count and hardest secret. It checked the verdicts by trying every strategy, on lessons of up to 22 secrets, or up to 45 if the tree took at most 4 guesses.
- Starts that are ruled out, already guessed, the later of two, or the only word. Starts that are empty, not UTF-8, spelled with a dash, a soft hyphen or a decomposed accent, and the order of refusals.
- A lesson that's doubled, cut short, in UTF-16 or behind a link, the coach's own output as a lesson, and full or closed output.
- Times with and without `--start` on about 150 vocabularies of up to 65,000 words. None took over 10 s.
- The builds from before and after `--start`, on 24 vocabularies without the option. The output is the same, and so is the time (6.9 s in all).

### For the owner to decide
1. **`--start` can cost more than README.md's "up to twice as long".** I made 15,000 random words of 3 to 18 sounds, from 8 consonants and 5 vowels, and added one word of a single vowel. That takes 0.2 s, and 4.4 s when it starts with that word, since the search then uses all of its effort. The verdict says that it stopped early. Is that wait acceptable?
2. **A slip in a lesson can change the answers with no warning.** README.md names the first three of these, and NOTES.md says that it's deliberate. Should the coach warn of any?
   - With `bilabal` for p's place in lessons/rhymes.txt, `--secret bee --guess pea` gives `..M VPM`, where the class would hear `.PM VPM`.
   - `tea-key t i # k i` is listed as a sound-alike of `tea`.
   - `peas p i s`, just above `[words]`, is read as a sound, and is missing from the tree.
   - A name with a space is misread if its second word is also a symbol. With lessons/english.txt, `plan b p l æ n b i` is the word `plan`, with seven sounds that start with b.
3. **`--effort` doesn't limit the first tree,** as README.md says. Words of one sound, each with its own place, take 1 s for 1,500, 8 s for 3,000 and 62 s for 6,000, even at `--effort 0`. No real list that I can think of is like that.
4. **A mistyped `--secret` is shown in the error,** as in `--secret: "nite" isn't one of the lesson's words`. If the class is watching the output, that all but gives away `night`. Should the error leave the word out?
