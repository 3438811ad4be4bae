#!/usr/bin/env python3
"""Checks that $PROGRAM settles a "heed, hid, head" lesson of up to 40 vowels within two seconds."""
import os
import subprocess

from coach import BEST_FOR_START, UNBEATABLE

CONSONANTS = [
    "h voiceless glottal fricative",
    "b voiced bilabial stop",
    "d voiced alveolar stop",
    "t voiceless alveolar stop",
]


def report(lesson, arguments):
    """Returns the verdict, and the other lines."""
    command = [os.environ["PROGRAM"], *arguments]
    lines = subprocess.check_output(command, input=lesson, encoding="utf-8", timeout=2).splitlines()
    at = next(at for at, line in enumerate(lines) if line.startswith("Every secret is found"))
    return lines.pop(at + 1), lines


def check(lesson, arguments, guesses, verdict=UNBEATABLE):
    printed, lines = report(lesson, arguments)
    assert printed == verdict, (guesses, arguments)
    assert any(line.startswith(f"Every secret is found within {guesses} ") for line in lines)
    assert lines == report(lesson, [*arguments, "--effort=0"])[1], (guesses, arguments)


for count in range(3, 41):
    vowels = range(1, count + 1)
    sounds = CONSONANTS + [f"v{n} voiced place{n} vowel" for n in vowels]
    words = [f"w{n} h v{n} d" for n in vowels]
    for others in [["b1 b v1 d"], [f"b{n} b v{n} t" for n in vowels]]:
        for listed in [words + others, others + words]:
            lesson = "\n".join(["[sounds]", *sounds, "[words]", *listed])
            for start in [[], ["--start=b1"], [f"--start=w{count}"]]:
                check(lesson, start, count)
            for guess in ["w1", "w2", "b1"]:
                game = ["--secret=w3", f"--guess={guess}"]
                check(lesson, game, count - 1)
                check(lesson, [*game, "--start=w3"], count - 1)
                check(lesson, [*game, f"--start={guess}"], count, BEST_FOR_START)
