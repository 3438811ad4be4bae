#!/usr/bin/env python3
"""Checks that on 20,000 words, $PROGRAM usually coaches a game in less time than the whole tree."""
import os
import random
import resource
import statistics
import subprocess
import sys
from pathlib import Path

sys.path.insert(0, str(Path(__file__).resolve().parent.parent / "bench"))
from vocabulary import lesson

TEXT = lesson("mixed", 20000, 1)
WORDS = [line.split()[0] for line in TEXT.split("[words]\n")[1].splitlines()]


def seconds_taken(*arguments):
    before = resource.getrusage(resource.RUSAGE_CHILDREN).ru_utime
    subprocess.check_output([os.environ["PROGRAM"], *arguments], input=TEXT.encode(), timeout=300)
    return resource.getrusage(resource.RUSAGE_CHILDREN).ru_utime - before


rng = random.Random(1)
pairs = [rng.sample(WORDS, 2) for _ in range(11)]
usual = statistics.median(seconds_taken("--secret", a, "--guess", b) for a, b in pairs)
whole = seconds_taken()
assert usual < whole, f"a game took {usual:.2f} s, and the whole tree {whole:.2f} s"
