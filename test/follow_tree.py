#!/usr/bin/env python3
"""Runs $PROGRAM on thousands of words, and checks what it prints against the rules of the game."""
import os
import random
import re
import subprocess
from collections import defaultdict

CONSONANTS = [
    (voicing, place, manner)
    for manner, voicings, places in [
        ("stop", "voiced voiceless", "bilabial alveolar velar"),
        ("fricative", "voiced voiceless", "labiodental dental alveolar postalveolar glottal"),
        ("affricate", "voiced voiceless", "postalveolar"),
        ("nasal", "voiced", "bilabial alveolar velar"),
        ("approximant", "voiced", "bilabial alveolar palatal"),
    ]
    for voicing in voicings.split()
    for place in places.split()
]
VOWELS = [
    ("voiced", place, height)
    for place in ["front", "central", "back"]
    for height in ["close", "close-mid", "open-mid", "open"]
]

NODE = re.compile(
    r"(?:Start with |(?P<margin>[│ ]*[├└]─ )(?P<reply>[VPM. ]+) → )"
    r"(?P<guess>.+?)(?:  \((?P<left>\d+) left(?P<ruled_out>, just for the clue)?\))?"
)


def reply(guess, secret):
    marks = [
        "".join(letter if a == b else "." for letter, a, b in zip("VPM", guessed, hidden))
        for guessed, hidden in zip(guess, secret)
    ]
    return " ".join(marks + ["..."] * (len(guess) - len(marks)))


def read_tree(outline):
    """Returns the root. A node is its line's match, and its branches by reply."""
    path = []
    for line in outline.splitlines():
        match = NODE.fullmatch(line)
        node = (match, {})
        del path[len(match["margin"] or "") // 3 :]
        if path:
            siblings = path[-1][1]
            assert match["reply"] not in siblings, line
            siblings[match["reply"]] = node
        path.append(node)
    return path[0]


def follow(node, candidates, sounds, earlier):
    """Yields the guesses that lead to each candidate."""
    line, branches = node
    guess = line["guess"]
    assert int(line["left"] or 1) == len(candidates), line
    assert bool(line["ruled_out"]) == (guess not in candidates), line
    parts = defaultdict(list)
    for secret in candidates:
        if secret == guess:
            yield earlier + [guess]
        else:
            parts[reply(sounds[guess], sounds[secret])].append(secret)
    assert parts.keys() == branches.keys(), line
    for heard, part in parts.items():
        yield from follow(branches[heard], part, sounds, earlier + [guess])


def check(word_count, shapes, verdict="No strategy has a better worst case."):
    rng = random.Random(word_count)
    lesson = ["[sounds]", *(" ".join(["_".join(s), *s]) for s in CONSONANTS + VOWELS), "[words]"]
    groups = defaultdict(list)
    for number in range(word_count):
        word = tuple(rng.choice(VOWELS if c == "V" else CONSONANTS) for c in rng.choice(shapes))
        groups[word].append(f"w{number}")
        lesson.append(" ".join([f"w{number}", *map("_".join, word)]))
    sounds = {" / ".join(spellings): word for word, spellings in groups.items()}

    command = [os.environ["PROGRAM"], "--effort", "1"]
    output = subprocess.check_output(command, input="\n".join(lesson), encoding="utf-8", timeout=60)
    alikes, summary, _legend, outline, hardest = output.split("\n\n")
    assert alikes.splitlines()[1:] == [f"  {name}" for name in sounds if " / " in name]

    games = {game[-1]: game for game in follow(read_tree(outline), list(sounds), sounds, [])}
    lengths = [len(games[name]) for name in sounds]
    depth = max(lengths)
    assert summary.splitlines() == [
        f"Every secret is found within {depth} guesses. "
        f"The average over {len(sounds):,} secrets is {sum(lengths) / len(lengths):.2f}.",
        verdict,
    ], summary
    assert hardest.splitlines() == [f"The hardest secrets take {depth} guesses:"] + [
        f"  {name}: {' → '.join(games[name])}" for name in sounds if len(games[name]) == depth
    ]


check(1000, ["CVC"])
check(5000, ["CVC"])

# With no short words, the first guess's cheap bounds are all 0, and every guess is counted in full.
check(10000, ["CVCCVCVC"])

# This list has nearly every word of one or two sounds, and the search can't settle it.
check(
    10000,
    ["V", "CV", "VC", "CVC", "CCVC", "CVCC", "CVCVC", "CVCCVCVC", "CV" * 15],
    "The search stopped before ruling out a worst case as low as 5. Try a higher --effort.",
)
