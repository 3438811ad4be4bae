"""Prints a made-up vocabulary over the sounds of English, to time the coach on.

    python3 bench/vocabulary.py short|mixed WORD_COUNT SEED

A short list has words of one syllable, and a mixed list has words of one to four. Common sounds are
drawn more often than rare ones, so the words crowd into rhymes and minimal pairs.
"""
import random
import sys
from pathlib import Path


def weighted(text):
    """Reads entries such as "s+t:4", a cluster and its weight. "-" is no sound at all."""
    entries = [entry.split(":") for entry in text.split()]
    choices = [[] if name == "-" else name.split("+") for name, _ in entries]
    return choices, [int(weight) for _, weight in entries]


ONSETS = weighted("""
    -:40 s:55 t:50 k:55 b:50 p:50 d:45 m:45 l:45 ɹ:45 n:35 f:35 h:35 w:30 g:25 ʃ:20 v:15 tʃ:15 dʒ:15
    j:10 θ:8 z:5 ð:4 ʒ:1 s+t:16 t+ɹ:12 k+ɹ:11 b+ɹ:11 p+ɹ:10 g+ɹ:10 s+p:10 k+l:9 f+l:9 s+l:8 s+k:8
    b+l:8 p+l:7 d+ɹ:7 f+ɹ:7 s+w:5 k+w:5 s+n:4 g+l:4 s+m:3 θ+ɹ:3 t+w:2 ʃ+ɹ:2 s+t+ɹ:5 s+k+ɹ:3 s+p+ɹ:2
    s+k+w:2 s+p+l:1
""")
NUCLEI = weighted("ɪ:14 ə:12 i:10 æ:10 ɛ:9 ɑ:7 eɪ:7 ʌ:6 aɪ:6 oʊ:6 u:5 ɝ:5 ɔ:4 aʊ:3 ʊ:2 ɔɪ:1")
CODAS = weighted("""
    -:90 n:60 t:60 l:55 d:45 k:45 s:40 ɹ:40 z:35 m:35 p:30 ŋ:18 f:16 g:14 v:14 b:12 ʃ:12 tʃ:12 dʒ:9
    θ:8 ð:2 ʒ:1 s+t:20 n+d:18 n+t:16 t+s:16 k+s:14 n+z:14 l+z:12 d+z:10 k+t:10 l+d:10 ɹ+d:8 ɹ+z:8
    m+z:7 p+s:7 p+t:6 ŋ+k:6 m+p:5 l+t:5 ɹ+t:5 n+s:5 f+t:4 v+z:4 s+k:3 n+tʃ:3 ɹ+k:3 ɹ+m:2 l+f:1
""")


def syllable(rng, is_last):
    is_open = not is_last and rng.random() < 0.6
    parts = [ONSETS, NUCLEI] if is_open else [ONSETS, NUCLEI, CODAS]
    return [sound for part in parts for sound in rng.choices(*part)[0]]


def lesson(kind, word_count, seed):
    rng = random.Random(f"{kind} {word_count} {seed}")
    shares = {"short": [1, 0, 0, 0], "mixed": [30, 40, 20, 10]}[kind]
    words = {}
    for length in rng.choices([1, 2, 3, 4], shares, k=word_count):
        while True:
            sounds = [sound for at in range(length) for sound in syllable(rng, at == length - 1)]
            if "".join(sounds) not in words:
                break
        words["".join(sounds)] = sounds
    english = (Path(__file__).parent / "sounds.txt").read_text(encoding="utf-8")
    lines = [f"{spelling} {' '.join(sounds)}\n" for spelling, sounds in words.items()]
    return english + "[words]\n" + "".join(lines)


if __name__ == "__main__":
    sys.stdout.write(lesson(sys.argv[1], int(sys.argv[2]), int(sys.argv[3])))
