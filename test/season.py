#!/usr/bin/env python3
"""Logs a long season on a large rail through the built program, $PROGRAM, killing it now and then.

Each answer is compared with a plain model of the spec's rules, which counts in tenths of a pound.
An argument sets the number of steps.
"""
import copy
import os
import random
import subprocess
import sys
import time

SETS = 80
STEPS = int(sys.argv[1]) if len(sys.argv) > 1 else 3000
COMMAND = [os.environ["PROGRAM"], "book"]
rng = random.Random(1)


def run(*words):
    return subprocess.run(COMMAND + [str(word) for word in words], capture_output=True, text=True)


def printed(*words):
    result = run(*words)
    assert result.returncode == 0, (words, result)
    return result.stdout.splitlines()


def pounds(tenths):
    return f"{tenths / 10:g}"


def load(lineset):
    return sum(lineset["pieces"].values())


def verdict(lineset):
    gap = load(lineset) - lineset["bricks"] * lineset["brick"]
    if abs(gap) <= lineset["tolerance"]:
        return "in weight"
    heavy, up_to = lineset["lockout"] or (None, 0)
    is_covered = heavy == ("pipe" if gap > 0 else "arbor") and abs(gap) <= up_to
    return "locked out" if is_covered else "OUT OF WEIGHT"


def is_shown(number, lineset):
    """Whether the program shows this set just as the model has it."""
    state, _, *rest = printed("status", number)
    expected = [f"  {name} ({pounds(weight)} lb)" for name, weight in sorted(lineset["pieces"].items())]
    if lineset["lockout"]:
        heavy, up_to = lineset["lockout"]
        expected.insert(0, f"lockout for Hamlet, up to {pounds(up_to)} lb {heavy}-heavy")
    start = f"set {number}: pipe {pounds(load(lineset))} lb, {lineset['bricks']} brick"
    return state.startswith(start) and state.endswith(verdict(lineset)) and rest == expected


def random_change(number, before):
    """Returns a command, and the set as it would leave it, or None if it has to be refused."""
    after = copy.deepcopy(before)
    kind = rng.choice(["hang", "hang", "strike", "strike", "bricks", "lockout", "release"])
    piece = rng.choice(["border", "drop", "leko", "wall"])
    if kind == "lockout":
        heavy, up_to = after["lockout"] = (rng.choice(["pipe", "arbor"]), rng.randint(1, 1500))
        words = [kind, number, "Hamlet", "--heavy", heavy, "--up-to", pounds(up_to)]
        return words, None if before["lockout"] else after
    if kind == "release":
        after["lockout"] = None
        return [kind, number], after if before["lockout"] else None

    if kind == "hang":
        weight = after["pieces"][piece] = rng.randint(1, 3000)
        words, added = [kind, number, piece, pounds(weight)], round(weight / before["brick"])
        is_allowed = piece not in before["pieces"]
    elif kind == "strike":
        words, added = [kind, number, piece], -round(after["pieces"].pop(piece, 0) / before["brick"])
        is_allowed = piece in before["pieces"]
    else:
        words, added, is_allowed = [kind, number], rng.choice([-2, -1, 1, 2]), True
    after["bricks"] += added
    words += ["--add" if added >= 0 else "--pull", abs(added)]
    is_allowed &= 0 <= after["bricks"] <= after["capacity"] and load(after) <= after["rating"]
    return words, after if is_allowed else None


def is_kept_after_kill(words, number, before, after, delay):
    process = subprocess.Popen(COMMAND + [str(word) for word in words], stdout=subprocess.PIPE)
    time.sleep(delay)
    process.kill()
    is_confirmed = process.communicate()[0] != b""
    if is_shown(number, after):
        return True
    assert not is_confirmed and is_shown(number, before), words
    return False


def can_take(lineset, weight):
    total = load(lineset) + weight
    gaps = [abs(total - count * lineset["brick"]) for count in range(lineset["capacity"] + 1)]
    return not lineset["lockout"] and total <= lineset["rating"] and min(gaps) <= lineset["tolerance"]


rail = {}
for number in range(1, SETS + 1):
    lineset = rail[number] = {
        "rating": rng.randint(3000, 8000),
        "capacity": rng.randint(10, 40),
        "brick": rng.choice([125, 200, 280]),
        "tolerance": rng.randint(0, 300),
        "pieces": {},
        "bricks": 0,
        "lockout": None,
    }
    weights = [f"--{name}={pounds(lineset[name])}" for name in ["rating", "brick", "tolerance"]]
    printed("install", number, "--capacity", lineset["capacity"], *weights)

changed = []  # The set that each change was made to.
duration = 0  # How long the last change took, so that a kill can land anywhere in the next.
for step in range(STEPS):
    if step == STEPS // 2:
        printed("opening", "Hamlet")
        opened = len(changed)

    number = rng.randint(1, SETS)
    words, after = random_change(number, rail[number])
    if after is None:
        assert run(*words).returncode == 1, words
        continue

    if step % 5 == 0:
        if not is_kept_after_kill(words, number, rail[number], after, rng.random() * duration):
            continue
    else:
        started = time.monotonic()
        assert printed(*words)[1].endswith(verdict(after)), words
        duration = time.monotonic() - started
    rail[number] = after
    changed.append(number)

for number, lineset in rail.items():
    assert is_shown(number, lineset), number
    listed = [line for line in printed("changes", number) if line.startswith("entry")]
    assert len(listed) == changed[opened:].count(number), number

out = [int(line.split()[0]) for line in printed("out")[1:]]
assert out == [number for number in rail if verdict(rail[number]) == "OUT OF WEIGHT"]

for weight in range(500, 6000, 500):
    offered = [int(line.split()[1]) for line in printed("fit", pounds(weight)) if line.startswith("set")]
    assert offered == [number for number in rail if can_take(rail[number], weight)], weight

entries = SETS + 1 + len(changed)
assert f"replayed {entries:,} entries, and the result matches the rail on record:" in printed("audit")
print(f"{entries} entries, and the last change took {duration * 1000:.0f} ms")
