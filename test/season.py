#!/usr/bin/env python3
"""Logs a long season on a large rail through the built program, $PROGRAM, killing it now and then.

Each answer is compared with a plain model of the spec's rules, which counts in tenths of a pound.
An argument sets the number of steps.
"""
import copy
import os
import random
import subprocess
import sys
import time
import unicodedata

SETS = 80
STEPS = int(sys.argv[1]) if len(sys.argv) > 1 else 3000
COMMAND = [os.environ["PROGRAM"], "book"]
rng = random.Random(1)


def run(*words):
    return subprocess.run(COMMAND + [str(word) for word in words], capture_output=True, encoding="utf-8")


def printed(*words):
    result = run(*words)
    assert result.returncode == 0, (words, result)
    return result.stdout.splitlines()


def pounds(tenths):
    return f"{tenths / 10:g}"


def bricks(count):
    return "1 brick" if count == 1 else f"{count} bricks"


def load(lineset):
    return sum(lineset["pieces"].values())


def is_within_limits(lineset):
    return 0 <= lineset["bricks"] <= lineset["capacity"] and load(lineset) <= lineset["rating"]


def verdict(lineset):
    gap = load(lineset) - lineset["bricks"] * lineset["brick"]
    if abs(gap) <= lineset["tolerance"]:
        return "in weight"
    heavy, up_to = lineset["lockout"] or (None, 0)
    is_covered = heavy == ("pipe" if gap > 0 else "arbor") and abs(gap) <= up_to
    return "locked out" if is_covered else "OUT OF WEIGHT"


def state(lineset):
    if lineset is None:
        return "not installed"
    gap = load(lineset) - lineset["bricks"] * lineset["brick"]
    difference = f"{pounds(abs(gap))} lb {'pipe' if gap > 0 else 'arbor'}-heavy" if gap else "even"
    return f"pipe {pounds(load(lineset))} lb, {bricks(lineset['bricks'])}, {difference}, {verdict(lineset)}"


def is_shown(number, lineset):
    """Whether the program shows this set just as the model has it."""
    heading, limits, *rest = printed("status", number)
    expected = [f"  {name} ({pounds(weight)} lb)" for name, weight in sorted(lineset["pieces"].items())]
    if lineset["lockout"]:
        heavy, up_to = lineset["lockout"]
        expected.insert(0, f"lockout for Hamlet, up to {pounds(up_to)} lb {heavy}-heavy")
    expected_limits = (
        f"rated for {pounds(lineset['rating'])} lb, holds {bricks(lineset['capacity'])} "
        f"of {pounds(lineset['brick'])} lb, tolerance {pounds(lineset['tolerance'])} lb"
    )
    return (heading, limits, rest) == (f"set {number}: {state(lineset)}", expected_limits, expected)


def name_key(name):
    """Names are alike if this is the same for both."""
    return unicodedata.normalize("NFD", unicodedata.normalize("NFD", name).casefold())


def random_limits():
    """Returns a set's limits, and the options that give them."""
    limits = {
        "rating": rng.randint(3000, 8000),
        "capacity": rng.randint(10, 40),
        "brick": rng.choice([125, 200, 280]),
        "tolerance": rng.randint(0, 300),
    }
    weights = [f"--{name}={pounds(limits[name])}" for name in ["rating", "brick", "tolerance"]]
    return limits, ["--capacity", limits["capacity"], *weights]


def random_change(number, before):
    """Returns a command, and the set as it would leave it, or None if it has to be refused."""
    after = copy.deepcopy(before)
    kind = rng.choice(["hang", "hang", "strike", "strike", "bricks", "lockout", "release", "rerate"])
    piece = rng.choice(["border", "drop", "Drop", "leko", "wall", "cafe", "caf\u00e9", "CAFE\u0301"])
    if kind == "lockout":
        heavy, up_to = after["lockout"] = (rng.choice(["pipe", "arbor"]), rng.randint(1, 1500))
        words = [kind, number, "Hamlet", "--heavy", heavy, "--up-to", pounds(up_to)]
        return words, None if before["lockout"] else after
    if kind == "release":
        after["lockout"] = None
        return [kind, number], after if before["lockout"] else None
    if kind == "rerate":
        limits, options = random_limits()
        after.update(limits)
        return [kind, number, *options], after if is_within_limits(after) else None

    if kind == "hang":
        weight = after["pieces"][piece] = rng.randint(1, 3000)
        words, added = [kind, number, piece, pounds(weight)], round(weight / before["brick"])
        is_allowed = name_key(piece) not in map(name_key, before["pieces"])
    elif kind == "strike":
        words, added = [kind, number, piece], -round(after["pieces"].pop(piece, 0) / before["brick"])
        is_allowed = piece in before["pieces"]
    else:
        words, added, is_allowed = [kind, number], rng.choice([-2, -1, 1, 2]), True
    after["bricks"] += added
    words += ["--add" if added >= 0 else "--pull", abs(added)]
    return words, after if is_allowed and is_within_limits(after) else None


def is_kept_after_kill(words, number, before, after, delay):
    process = subprocess.Popen(COMMAND + [str(word) for word in words], stdout=subprocess.PIPE)
    time.sleep(delay)
    process.kill()
    is_confirmed = process.communicate()[0] != b""
    if is_shown(number, after):
        return True
    assert not is_confirmed and is_shown(number, before), words
    return False


def advice(lineset, weight):
    """What to do with the bricks to hang this weight, or None if the set can't take it."""
    total = load(lineset) + weight
    gap, count = min((abs(total - count * lineset["brick"]), count) for count in range(lineset["capacity"] + 1))
    if lineset["lockout"] or total > lineset["rating"] or gap > lineset["tolerance"]:
        return None
    added = count - lineset["bricks"]
    return f"{'add' if added > 0 else 'pull'} {bricks(abs(added))}" if added else "leave the bricks as they are"


rail = {}
entries = []  # Each entry's set and how it left it, or a pair of Nones for an opening.
openings = {}  # For each show, the number of its entry, and the rail that night.


def install():
    number = len(rail) + 1
    limits, options = random_limits()
    printed("install", number, *options)
    rail[number] = {**limits, "pieces": {}, "bricks": 0, "lockout": None}
    entries.append((number, rail[number]))


for _ in range(SETS):
    install()

duration = 0  # How long the last change took, so that a kill can land anywhere in the next.
for step in range(STEPS):
    if show := {STEPS // 3: "Hamlet", 2 * STEPS // 3: "Lear"}.get(step):
        printed("opening", show)
        entries.append((None, None))
        openings[show] = (len(entries), dict(rail))
        install()

    number = rng.randint(1, len(rail))
    words, after = random_change(number, rail[number])
    if after is None:
        assert run(*words).returncode == 1, words
        continue

    if step % 5 == 0:
        if not is_kept_after_kill(words, number, rail[number], after, rng.random() * duration):
            continue
    else:
        started = time.monotonic()
        assert printed(*words)[1] == f"set {number}: {state(after)}", words
        duration = time.monotonic() - started
    rail[number] = after
    entries.append((number, after))

for number, lineset in rail.items():
    assert is_shown(number, lineset), number
    for show, options in [("Hamlet", ["--show", "Hamlet"]), ("Lear", [])]:
        opened, that_night = openings[show]
        _, then, *listed, now = printed("changes", number, *options)
        since = [f"entry {at}" for at, entry in enumerate(entries, 1) if at > opened and entry[0] == number]
        assert [line.split(",")[0] for line in listed] == (since or ["no changes"]), (number, show)
        assert (then, now) == (f"then: {state(that_night.get(number))}", f"now: {state(lineset)}"), (number, show)

out = [int(line.split()[0]) for line in printed("out")[1:]]
assert out == [number for number in rail if verdict(rail[number]) == "OUT OF WEIGHT"]

for weight in range(500, 6000, 500):
    piece = f"{pounds(weight)} lb"
    offers = [f"set {number} can take {piece}: {how}" for number in rail if (how := advice(rail[number], weight))]
    assert printed("fit", pounds(weight)) == (offers or [f"no set can take {piece}"]), weight

audit = iter(printed("audit"))
for at, (number, lineset) in enumerate(entries, 1):
    assert next(audit).startswith(f"entry {at}, "), at
    assert number is None or next(audit) == f"  {state(lineset)}", at
verdict_line = f"replayed {len(entries):,} entries, and the result matches the rail on record:"
assert list(audit) == ["", verdict_line, *printed("status")]
print(f"{len(entries)} entries, and the last change took {duration * 1000:.0f} ms")
