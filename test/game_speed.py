#!/usr/bin/env python3
"""Checks that on 20,000 words, $PROGRAM usually coaches a game in less time than the whole tree."""
import random
import statistics
import sys
from pathlib import Path

from coach import seconds_taken

sys.path.insert(0, str(Path(__file__).resolve().parent.parent / "bench"))
from vocabulary import lesson

TEXT = lesson("mixed", 20000, 1)
WORDS = [line.split()[0] for line in TEXT.split("[words]\n")[1].splitlines()]

rng = random.Random(1)
pairs = [rng.sample(WORDS, 2) for _ in range(11)]
usual = statistics.median(seconds_taken(TEXT, "--secret", a, "--guess", b) for a, b in pairs)
whole = seconds_taken(TEXT)
assert usual < whole, f"a game took {usual:.2f} s, and the whole tree {whole:.2f} s"
