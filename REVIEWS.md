# Reviews

## 2027-01-08, at 5c3d111 (after `--start`)

**No bug found.**

### What I tried
- About 270,000 runs on 67,000 random lessons of 1 to 2,000 words, against a model written for this review. They mixed `--start`, `--guess`, `--secret`, wrong marks and efforts of 0, 1 and 10, with sound-alikes, near-rhymes, long shared prefixes and words of up to 43 sounds. The model checked every turn, list, branch, count and hardest secret. It checked the verdicts by trying every strategy, on lessons of up to 22 secrets, or up to 45 if the tree took at most 4 guesses.
- Starts that are ruled out, already guessed, the later of two, or the only word. Starts that are empty, not UTF-8, spelled with a dash, a soft hyphen or a decomposed accent, and the order of refusals.
- A lesson that's doubled, cut short, in UTF-16 or behind a link, the coach's own output as a lesson, and full or closed output.
- Times with and without `--start` on about 150 vocabularies of up to 65,000 words. None took over 10 s.
- The builds from before and after `--start`, on 24 vocabularies without the option. The output is the same, and so is the time (6.9 s in all).

### For the owner to decide
1. **`--start` can cost more than README.md's "up to twice as long".** I made 15,000 random words of 3 to 18 sounds, from 8 consonants and 5 vowels, and added one word of a single vowel. That takes 0.2 s, and 4.4 s when it starts with that word, since the search then uses all of its effort. The verdict says that it stopped early. Is that wait acceptable?
2. **A slip in a lesson can change the answers with no warning.** README.md names the first three of these, and NOTES.md says that it's deliberate. Should the coach warn of any?
   - With `bilabal` for p's place in lessons/rhymes.txt, `--secret bee --guess pea` gives `..M VPM`, where the class would hear `.PM VPM`.
   - `tea-key t i # k i` is listed as a sound-alike of `tea`.
   - `peas p i s`, just above `[words]`, is read as a sound, and is missing from the tree.
   - A name with a space is misread if its second word is also a symbol. With lessons/english.txt, `plan b p l æ n b i` is the word `plan`, with seven sounds that start with b.
3. **`--effort` doesn't limit the first tree,** as README.md says. Words of one sound, each with its own place, take 1 s for 1,500, 8 s for 3,000 and 62 s for 6,000, even at `--effort 0`. No real list that I can think of is like that.
4. **A mistyped `--secret` is shown in the error,** as in `--secret: "nite" isn't one of the lesson's words`. If the class is watching the output, that all but gives away `night`. Should the error leave the word out?

## 2027-01-08, at 4bf5e9a (where the review above didn't look)

**No bug found.**

### What I tried
- 56 lessons that are built as a teacher might, and so are full of ties: whole grids of syllables, rhymes, tones, a large consonant chart, number words, verb paradigms, compounds, and English spellings read as sounds. They have 16 to 57,600 words. I ran each whole, and about 3,800 times in all with `--guess` and `--start` mixed in. None took over about 3 s.
- 456 random lessons with up to 600 sounds and 150 places, which make deep trees. Also words of 2,000 and 100,000 sounds, 400 words that each extend the last, and 200,000 sound-alikes.
- For all of those, a model written for this review checked every branch, count, average and hardest secret. It didn't check the verdicts, which are proved.
- Following the coach's own advice with `--guess`, at about 1,000 turns on the way to the hardest secrets, and naming its own first guess with `--start`. Neither ever made the promised worst case worse.
- That the output is the same on every machine. It's the same on one to four cores, and in a build with `--no-avx512`. I had no ARM machine.
- 3,000 lessons with stacked IPA marks, Cyrillic, Hebrew, Arabic, Devanagari, Thai, Korean, Japanese and emoji. Each gave the same output when written plainly, and with its encodings, spaces, line ends and values' case mixed.
- `--effort` at 300 and at its limits, options that are repeated, unquoted or cut short, input that comes a byte at a time, pipes that don't block, and output that's appended to the lesson.

### For the owner to decide
The four points above are still open. These are new:

5. **A lesson of 21 words can take 20 seconds.** README.md only warns of waits on large lists, and puts a unit of effort at "up to a second or so". Here it's two. It can happen when about 18 or more words can only be tried one by one, as in a "heed, hid, head…" set whose 20 vowels each have their own place and share the manner `vowel`. This prints such a lesson:

       printf '[sounds]\nh voiceless glottal fricative\nb voiced bilabial stop\nd voiced alveolar stop\n'
       for n in $(seq 20); do echo "v$n voiced place$n vowel"; done
       echo '[words]'
       for n in $(seq 20); do echo "w$n h v$n d"; done
       echo 'bead b v1 d'

   The coach takes 20 s to print just what `--effort 0` prints at once, ending its verdict with "Try a higher --effort." Without `bead`, it's instant, and says that no strategy does better. With 24 vowels, taking that advice with `--effort 100` hadn't finished when I stopped it after 250 s, at 450 MB. I don't count it as a bug, since the answers are right, a lower effort ends the wait, and vowels described as in lessons/english.txt didn't cause it. Is that wait acceptable in class?
6. **A second `--start` or `--secret` replaces the first with no warning,** though `--guess` adds up. `--start tea --start key` draws the tree for `key` alone, where a teacher may have meant "tea, and then key". `--start nonsense --start key` is accepted too. Should a repeat be refused?
