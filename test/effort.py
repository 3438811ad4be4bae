#!/usr/bin/env python3
"""Checks that a unit of --effort keeps $PROGRAM busy for seconds, and not for minutes."""
import os
import random
from pathlib import Path

from coach import seconds_taken

ENGLISH = Path(__file__).resolve().parent.parent / "bench/sounds.txt"
SOUNDS = ENGLISH.read_text(encoding="utf-8")
SYMBOLS = [line.split()[0] for line in SOUNDS.splitlines() if line and line[0] not in "#["]
CONSONANTS, VOWELS = SYMBOLS[:24], SYMBOLS[24:]

# Cores that are waiting for work use processor time too.
os.sched_setaffinity(0, sorted(os.sched_getaffinity(0))[:4])


def lesson(word_count, shapes, consonant_count, vowel_count):
    rng = random.Random(word_count)
    choices = {"C": rng.sample(CONSONANTS, consonant_count), "V": rng.sample(VOWELS, vowel_count)}
    choices["p"] = ["p"]
    words = [[rng.choice(choices[c]) for c in rng.choice(shapes)] for _ in range(word_count)]
    return SOUNDS + "[words]\n" + "".join(f"w{at} {' '.join(w)}\n" for at, w in enumerate(words))


# Builds and machines differ in speed, so the limit is a multiple of the time that the first tree
# takes when each of 10,000 long guesses is counted in full. A unit takes up to 3 times that.
MAX_SECONDS = 12 * seconds_taken(lesson(10000, ["CVCCVCVC"], 24, 16), "--effort", "0")


def check(*kind):
    text = lesson(*kind)
    seconds = seconds_taken(text, "--effort", "1") - seconds_taken(text, "--effort", "0")
    assert seconds < MAX_SECONDS, f"one unit took {seconds:.0f} s on {kind}"


# Three guesses are very nearly enough for these, so the search has thousands of first guesses to
# rule out, and each of them leaves hundreds of long words together.
check(8000, ["CCVC", "CVCVC", "CVCVCV", "CVCCVC", "CVCVCVC", "CV" * 4, "CV" * 5, "CV" * 9], 24, 5)

# Vocabularies of every kind: words of one length or of many, on few sounds or on all, and with or
# without a long prefix that some share. Each kind is hard at some size, so the sizes vary too.
SHAPES = ["CV", "CVC", "CVCV", "CVCVC", "CVCVCV", "CVCCVC", "CVCVCVC", "CV" * 4, "CV" * 6, "CV" * 9]
draw = random.Random(1)
for first in range(len(SHAPES)):
    for shape_count in [1, 3, len(SHAPES)]:
        check(
            draw.choice([500, 4000, 8000, 12000]),
            [draw.choice(["", "", "ppppp"]) + s for s in SHAPES[first : first + shape_count]],
            draw.choice([8, 14, 24]),
            draw.choice([3, 5, 16]),
        )
