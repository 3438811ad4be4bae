#!/usr/bin/env python3
"""Checks that $PROGRAM prints just what the coach printed for whole vocabularies before it was tuned.

These are too large for the plain search in src/plain.tests, so each output is kept as a digest. The
last has about as many words as are allowed. They use the sounds in bench/sounds.txt.
"""
import hashlib
import os
import subprocess
import sys
from pathlib import Path

sys.path.insert(0, str(Path(__file__).resolve().parent.parent / "bench"))
from vocabulary import lesson

DIGESTS = {
    ("short", 6000, 1): "4595b4b45d90600c",
    ("short", 6000, 2): "e8813497ae739273",
    ("short", 6000, 3): "2cf1ae34d0b4e7cf",
    ("mixed", 10000, 1): "dfcd53473e8e43cb",
    ("mixed", 10000, 2): "6b107cd96006e962",
    ("mixed", 10000, 3): "fc1b41fa22d3b2ea",
    ("mixed", 20000, 1): "98175129145e7e5d",
    ("mixed", 20000, 2): "d693bc8a77362644",
    ("mixed", 20000, 3): "a47e04e7473653ad",
    ("mixed", 65536, 1): "1b9d875395a363aa",
}

for vocabulary, digest in DIGESTS.items():
    text = lesson(*vocabulary).encode()
    output = subprocess.check_output([os.environ["PROGRAM"]], input=text, timeout=300)
    assert hashlib.sha256(output).hexdigest()[:16] == digest, vocabulary
