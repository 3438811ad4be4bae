#!/usr/bin/env python3
"""Runs $PROGRAM on thousands of words, and checks what it prints against the rules of the game."""
import os
import random
import re
import subprocess
from collections import defaultdict

from coach import BEST_FOR_START, UNBEATABLE

CONSONANTS = [
    (voicing, place, manner)
    for manner, voicings, places in [
        ("stop", "voiced voiceless", "bilabial alveolar velar"),
        ("fricative", "voiced voiceless", "labiodental dental alveolar postalveolar glottal"),
        ("affricate", "voiced voiceless", "postalveolar"),
        ("nasal", "voiced", "bilabial alveolar velar"),
        ("approximant", "voiced", "bilabial alveolar palatal"),
    ]
    for voicing in voicings.split()
    for place in places.split()
]
VOWELS = [
    ("voiced", place, height)
    for place in ["front", "central", "back"]
    for height in ["close", "close-mid", "open-mid", "open"]
]

NODE = re.compile(
    r"(?:Start with |Go on with |(?P<margin>[│ ]*[├└]─ )(?P<reply>[VPM. ]+) → )"
    r"(?P<guess>.+?)(?:  \((?P<left>\d+) left(?P<ruled_out>, just for the clue)?\))?"
)


def reply(guess, secret):
    marks = [
        "".join(letter if a == b else "." for letter, a, b in zip("VPM", guessed, hidden))
        for guessed, hidden in zip(guess, secret)
    ]
    return " ".join(marks + ["..."] * (len(guess) - len(marks)))


def read_tree(outline):
    """Returns the root. A node is its line's match, and its branches by reply."""
    path = []
    for line in outline.splitlines():
        match = NODE.fullmatch(line)
        node = (match, {})
        del path[len(match["margin"] or "") // 3 :]
        if path:
            siblings = path[-1][1]
            assert match["reply"] not in siblings, line
            siblings[match["reply"]] = node
        path.append(node)
    return path[0]


def follow(node, candidates, sounds, earlier):
    """Yields the guesses that lead to each candidate."""
    line, branches = node
    guess = line["guess"]
    assert int(line["left"] or 1) == len(candidates), line
    assert bool(line["ruled_out"]) == (guess not in candidates), line
    parts = defaultdict(list)
    for secret in candidates:
        if secret == guess:
            yield earlier + [guess]
        else:
            parts[reply(sounds[guess], sounds[secret])].append(secret)
    assert parts.keys() == branches.keys(), line
    for heard, part in parts.items():
        yield from follow(branches[heard], part, sounds, earlier + [guess])


def make_lesson(word_count, shapes):
    """Returns its text, and each group's sounds by the group's name."""
    rng = random.Random(word_count)
    lesson = ["[sounds]", *(" ".join(["_".join(s), *s]) for s in CONSONANTS + VOWELS), "[words]"]
    groups = defaultdict(list)
    for number in range(word_count):
        word = tuple(rng.choice(VOWELS if c == "V" else CONSONANTS) for c in rng.choice(shapes))
        groups[word].append(f"w{number}")
        lesson.append(" ".join([f"w{number}", *map("_".join, word)]))
    return "\n".join(lesson), {" / ".join(spellings): word for word, spellings in groups.items()}


def run(lesson, arguments, exit_code=0):
    command = [os.environ["PROGRAM"], "--effort", "1", *arguments]
    done = subprocess.run(command, input=lesson, capture_output=True, encoding="utf-8", timeout=60)
    assert (done.returncode, done.stderr) == (exit_code, ""), arguments
    return done.stdout


def check_report(parts, secrets, sounds, verdict, more=""):
    summary, _legend, outline, hardest = parts
    assert outline.startswith("Go on with " if more else "Start with ")
    games = {game[-1]: game for game in follow(read_tree(outline), secrets, sounds, [])}
    lengths = [len(games[name]) for name in secrets]
    depth = max(lengths)
    guesses = f"{depth} {more}guess{'es' * (depth > 1)}"
    assert summary.splitlines() == [
        f"Every secret is found within {guesses}. The average over "
        f"{len(secrets):,} secret{'s' * (len(secrets) > 1)} is {sum(lengths) / len(lengths):.2f}.",
        verdict,
    ], summary
    assert hardest.splitlines() == [f"The hardest secrets take {guesses}:"] + [
        f"  {name}: {' → '.join(games[name])}" for name in secrets if len(games[name]) == depth
    ]


def check(word_count, shapes, verdict=UNBEATABLE):
    lesson, sounds = make_lesson(word_count, shapes)
    alikes, *report = run(lesson, []).split("\n\n")
    assert alikes.splitlines()[1:] == [f"  {name}" for name in sounds if " / " in name]
    check_report(report, list(sounds), sounds, verdict)


def fitting(secrets, turns, sounds):
    return [
        secret
        for secret in secrets
        if all(secret != guess and reply(sounds[guess], sounds[secret]) == r for guess, r in turns)
    ]


def slips(turns):
    """Yields a turn's number, its changed reply and all of the turns, for each mark."""
    for at, (guess, heard) in enumerate(turns):
        for i, mark in enumerate(heard):
            if mark != " ":
                changed = heard[:i] + ("VPM"[i % 4] if mark == "." else ".") + heard[i + 1 :]
                yield at + 1, changed, turns[:at] + [(guess, changed)] + turns[at + 1 :]


def spelling(name):
    return name.split(" / ")[-1]


def check_turns(lesson, sounds, turns):
    """Returns the output."""
    left, lines = list(sounds), []
    for number, (guess, heard) in enumerate(turns, 1):
        left = fitting(left, [(guess, heard)], sounds)
        lines.append(f"{number}. {guess}  {heard}  ({len(left)} left)")
    arguments = [f"--guess={spelling(guess)} {heard}" for guess, heard in turns]
    output = run(lesson, arguments, 0 if left else 1)
    played, possible, *report = output.split("\n\n")
    assert played.splitlines() == lines, played
    if left:
        assert possible.splitlines() == ["Still possible:"] + [f"  {name}" for name in left]
        check_report(report, left, sounds, UNBEATABLE, "more ")
        return output

    near = {
        name: f"  {name}: guess {number} would get {heard}"
        for number, heard, changed in slips(turns)
        for name in fitting(sounds, changed, sounds)
    }
    assert not report and possible.splitlines() == [
        "No word fits all of these replies.",
        *(["These would fit if one mark were different:"] if near else []),
        *(near[name] for name in sounds if name in near),
    ], possible
    return output


def check_games(word_count, shapes, game_count):
    """Plays each game with --secret, with its true replies, and with a mark wrong."""
    lesson, sounds = make_lesson(word_count, shapes)
    rng = random.Random(word_count)
    for game in range(game_count):
        secret, *guesses = rng.sample(list(sounds), 2 + game % 3)
        turns = [(guess, reply(sounds[guess], sounds[secret])) for guess in guesses]
        output = check_turns(lesson, sounds, turns)
        bare = [f"--secret={spelling(secret)}", *(f"--guess={spelling(g)}" for g in guesses)]
        assert run(lesson, bare) == output
        won = output.split("\n\n")[0] + f"\n{len(turns) + 1}. {secret}  (right)\n"
        assert run(lesson, [*bare, f"--guess={secret.split()[0]}"]) == won
        check_turns(lesson, sounds, rng.choice(list(slips(turns)))[2])


def stated_depth(output):
    return int(re.search(r"found within (\d+)", output)[1])


def check_starts(word_count, shapes, game_count):
    """Names a start after up to two turns: any word, the secret or the latest guess."""
    lesson, sounds = make_lesson(word_count, shapes)
    rng = random.Random(word_count)
    for game in range(game_count):
        other, secret, *guesses = words = rng.sample(list(sounds), 2 + game % 3)
        start = [other, secret, words[-1]][game // 3 % 3]
        turns = [(guess, reply(sounds[guess], sounds[secret])) for guess in guesses]
        arguments = [f"--guess={spelling(guess)} {heard}" for guess, heard in turns]
        free = run(lesson, arguments)
        named = run(lesson, [*arguments, f"--start={spelling(start)}"])
        parts = named.split("\n\n")
        assert parts[:-4] == free.split("\n\n")[:-4]
        assert read_tree(parts[-2])[0]["guess"] == start
        assert UNBEATABLE in free and stated_depth(named) >= stated_depth(free)
        verdict = UNBEATABLE if stated_depth(named) == stated_depth(free) else BEST_FOR_START
        left = fitting(sounds, turns, sounds)
        check_report(parts[-4:], left, sounds, verdict, "more " if turns else "")


check(1000, ["CVC"])
check(5000, ["CVC"])

# With no short words, the first guess's cheap bounds are all 0, and every guess is counted in full.
check(10000, ["CVCCVCVC"])

# This list has nearly every word of one or two sounds, and the search can't settle it.
check(
    10000,
    ["V", "CV", "VC", "CVC", "CCVC", "CVCC", "CVCVC", "CVCCVCVC", "CV" * 15],
    "The search stopped before ruling out a worst case as low as 5. Try a higher --effort.",
)

check_games(60, ["V", "CV", "CVC"], 45)
check_games(1000, ["CV", "CVC", "CVCC", "CVCCVCVC"], 15)
check_games(5000, ["CVC"], 3)

check_starts(60, ["V", "CV", "CVC"], 45)
check_starts(1000, ["CV", "CVC", "CVCC", "CVCCVCVC"], 18)
check_starts(5000, ["CVC"], 9)
