#!/usr/bin/env python3
"""Logs a long season on a large rail through the built program, $PROGRAM, killing it now and then.

Each answer is compared with a plain model of the spec's rules, which counts in tenths of a pound.
Some of it is logged by plans, the longest of which has 10,000 steps.
An argument sets the number of steps.
"""
import copy
import os
import random
import subprocess
import sys
import time
import unicodedata

SETS = 80
STEPS = int(sys.argv[1]) if len(sys.argv) > 1 else 3000
COMMAND = [os.environ["PROGRAM"], "book"]
rng = random.Random(1)


def run(*words):
    return subprocess.run(COMMAND + [str(word) for word in words], capture_output=True, encoding="utf-8")


def printed(*words):
    result = run(*words)
    assert result.returncode == 0, (words, result)
    return result.stdout.splitlines()


def pounds(tenths):
    return f"{tenths / 10:g}"


def bricks(count):
    return "1 brick" if count == 1 else f"{count} bricks"


def load(lineset):
    return sum(lineset["pieces"].values())


def is_within_limits(lineset):
    return 0 <= lineset["bricks"] <= lineset["capacity"] and load(lineset) <= lineset["rating"]


def verdict(lineset):
    gap = load(lineset) - lineset["bricks"] * lineset["brick"]
    if abs(gap) <= lineset["tolerance"]:
        return "in weight"
    heavy, up_to = lineset["lockout"] or (None, 0)
    is_covered = heavy == ("pipe" if gap > 0 else "arbor") and abs(gap) <= up_to
    return "locked out" if is_covered else "OUT OF WEIGHT"


def state(lineset):
    if lineset is None:
        return "not installed"
    gap = load(lineset) - lineset["bricks"] * lineset["brick"]
    difference = f"{pounds(abs(gap))} lb {'pipe' if gap > 0 else 'arbor'}-heavy" if gap else "even"
    return f"pipe {pounds(load(lineset))} lb, {bricks(lineset['bricks'])}, {difference}, {verdict(lineset)}"


def is_shown(number, lineset):
    """Whether the program shows this set just as the model has it."""
    heading, limits, *rest = printed("status", number)
    expected = [f"  {name} ({pounds(weight)} lb)" for name, weight in sorted(lineset["pieces"].items())]
    if lineset["lockout"]:
        heavy, up_to = lineset["lockout"]
        expected.insert(0, f"lockout for Hamlet, up to {pounds(up_to)} lb {heavy}-heavy")
    expected_limits = (
        f"rated for {pounds(lineset['rating'])} lb, holds {bricks(lineset['capacity'])} "
        f"of {pounds(lineset['brick'])} lb, tolerance {pounds(lineset['tolerance'])} lb"
    )
    return (heading, limits, rest) == (f"set {number}: {state(lineset)}", expected_limits, expected)


def name_key(name):
    """Names are alike if this is the same for both."""
    return unicodedata.normalize("NFD", unicodedata.normalize("NFD", name).casefold())


def random_limits():
    """Returns a set's limits, and the options that give them."""
    limits = {
        "rating": rng.randint(3000, 8000),
        "capacity": rng.randint(10, 40),
        "brick": rng.choice([125, 200, 280]),
        "tolerance": rng.randint(0, 300),
    }
    weights = [f"--{name}={pounds(limits[name])}" for name in ["rating", "brick", "tolerance"]]
    return limits, ["--capacity", limits["capacity"], *weights]


def random_piece():
    return rng.choice(["border", "drop", "Drop", "leko", '6" wall', "cafe", "caf\u00e9", "CAFE\u0301"])


def random_change(number, before):
    """Returns a command, and the set as it would leave it, or None if it has to be refused."""
    after = copy.deepcopy(before)
    kind = rng.choice(["hang", "hang", "strike", "strike", "weigh", "weigh", "bricks", "lockout", "release", "rerate"])
    piece = random_piece()
    if kind == "lockout":
        heavy, up_to = after["lockout"] = (rng.choice(["pipe", "arbor"]), rng.randint(1, 1500))
        words = [kind, number, "Hamlet", "--heavy", heavy, "--up-to", pounds(up_to)]
        return words, None if before["lockout"] else after
    if kind == "release":
        after["lockout"] = None
        return [kind, number], after if before["lockout"] else None
    if kind == "rerate":
        limits, options = random_limits()
        after.update(limits)
        return [kind, number, *options], after if is_within_limits(after) else None

    if kind == "hang":
        weight = after["pieces"][piece] = rng.randint(1, 3000)
        words, added = [kind, number, piece, pounds(weight)], round(weight / before["brick"])
        is_allowed = name_key(piece) not in map(name_key, before["pieces"])
    elif kind == "strike":
        words, added = [kind, number, piece], -round(after["pieces"].pop(piece, 0) / before["brick"])
        is_allowed = piece in before["pieces"]
    elif kind == "weigh":
        weight = after["pieces"][piece] = rng.choice([rng.randint(1, 6000), before["pieces"].get(piece, 1)])
        words, added = [kind, number, piece, pounds(weight)], rng.randint(-2, 2)
        is_allowed = piece in before["pieces"]
    else:
        words, added, is_allowed = [kind, number], rng.choice([-2, -1, 1, 2]), True
    after["bricks"] += added
    words += ["--add" if added >= 0 else "--pull", abs(added)]
    return words, after if is_allowed and is_within_limits(after) else None


def is_kept_after_kill(words, number, before, after, delay):
    process = subprocess.Popen(COMMAND + [str(word) for word in words], stdout=subprocess.PIPE)
    time.sleep(delay)
    process.kill()
    is_confirmed = process.communicate()[0] != b""
    is_kept = is_shown(number, after)
    if is_kept and after == before:  # A weighing may change nothing, and then only its entry shows.
        is_kept = any(line.startswith(f"entry {len(entries) + 1}, ") for line in printed("audit"))
    assert is_kept or (not is_confirmed and is_shown(number, before)), words
    return is_kept


def advice(lineset, weight):
    """What to do with the bricks to hang this weight, or None if the set can't take it."""
    total = load(lineset) + weight
    gap, count = min((abs(total - count * lineset["brick"]), count) for count in range(lineset["capacity"] + 1))
    if lineset["lockout"] or total > lineset["rating"] or gap > lineset["tolerance"]:
        return None
    added = count - lineset["bricks"]
    return f"{'add' if added > 0 else 'pull'} {bricks(abs(added))}" if added else "leave the bricks as they are"


rail = {}
entries = []  # Each entry's set and how it left it, or a pair of Nones for an opening.
openings = {}  # For each show, the number of its entry, and the rail that night.


def install():
    number = len(rail) + 1
    limits, options = random_limits()
    printed("install", number, *options)
    rail[number] = {**limits, "pieces": {}, "bricks": 0, "lockout": None}
    entries.append((number, rail[number]))


def random_step(sets):
    """Returns a plan's step, and each of its entries as a set and how it's left, or None if it's refused."""
    number, other = rng.sample(sorted(sets), 2)
    if rng.random() < 0.7:
        words, after = random_change(number, sets[number])
        return words, after and [(number, after)]

    piece, pulled, added = random_piece(), rng.randint(0, 5), rng.randint(0, 5)
    words = ["move", number, piece, other, "--pull", pulled, "--add", added]
    source, target = copy.deepcopy((sets[number], sets[other]))
    if piece not in source["pieces"] or name_key(piece) in map(name_key, target["pieces"]):
        return words, None
    target["pieces"][piece] = source["pieces"].pop(piece)
    source["bricks"] -= pulled
    target["bricks"] += added
    return words, [(number, source), (other, target)] if is_within_limits(source) and is_within_limits(target) else None


def write_plan(steps):
    with open("plan.txt", "w", encoding="utf-8") as file:
        for words in steps:
            print(*('"' + str(word).replace('"', '""') + '"' for word in words), file=file)


def final_lines(made):
    for number, lineset in sorted(dict(made).items()):
        yield f"set {number}: {state(lineset)}"
        if verdict(lineset) == "OUT OF WEIGHT" and not lineset["lockout"]:
            how = advice(lineset, 0)
            yield f"  to put it in weight, {how}" if how else "  no count of bricks would put it in weight"


def log_plan(size):
    """Logs a plan with this many steps, after trying it, and one that goes on to a refusal."""
    sets, steps, made, lines, refused = dict(rail), [], [], [], None
    while len(steps) < size:
        words, outcome = random_step(sets)
        if outcome is None:
            refused = (len(steps), words)
            continue
        steps.append(words)
        sets.update(outcome)
        made += outcome
        lines += [len(steps)] * len(outcome)

    if refused:
        index, words = refused
        write_plan(steps[:index] + [words] + steps[index:])
        result = run("plan", "plan.txt")
        assert (result.returncode, result.stdout) == (1, "") and f"line {index + 1}: " in result.stderr, result

    write_plan(steps)
    foretold, report = printed("plan", "plan.txt", "--try"), printed("plan", "plan.txt")
    for at, (number, _) in enumerate(made):
        label, event = report[at].split(": ", 1)
        assert label == f"entry {len(entries) + at + 1}" and event.startswith(f"set {number}: "), report[at]
        assert foretold[at] == f"line {lines[at]}: {event}", foretold[at]
    assert report[len(made):] == list(final_lines(made))
    assert foretold[len(made):] == [*final_lines(made), "tried only: nothing was recorded"]
    rail.update(made)
    entries.extend(made)


for _ in range(SETS):
    install()

duration = 0  # How long the last change took, so that a kill can land anywhere in the next.
for step in range(STEPS):
    if show := {STEPS // 3: "Hamlet", 2 * STEPS // 3: "Lear"}.get(step):
        printed("opening", show)
        entries.append((None, None))
        openings[show] = (len(entries), dict(rail))
        install()

    if step % 50 == 25:
        log_plan(rng.randint(1, 100))

    number = rng.randint(1, len(rail))
    words, after = random_change(number, rail[number])
    if after is None:
        assert run(*words).returncode == 1, words
        continue

    if step % 5 == 0:
        if not is_kept_after_kill(words, number, rail[number], after, rng.random() * duration):
            continue
    else:
        started = time.monotonic()
        assert printed(*words)[1] == f"set {number}: {state(after)}", words
        duration = time.monotonic() - started
    rail[number] = after
    entries.append((number, after))

log_plan(10_000)

for number, lineset in rail.items():
    assert is_shown(number, lineset), number
    for show, options in [("Hamlet", ["--show", "Hamlet"]), ("Lear", [])]:
        opened, that_night = openings[show]
        _, then, *listed, now = printed("changes", number, *options)
        since = [f"entry {at}" for at, entry in enumerate(entries, 1) if at > opened and entry[0] == number]
        assert [line.split(",")[0] for line in listed] == (since or ["no changes"]), (number, show)
        assert (then, now) == (f"then: {state(that_night.get(number))}", f"now: {state(lineset)}"), (number, show)

out = [int(line.split()[0]) for line in printed("out")[1:]]
assert out == [number for number in rail if verdict(rail[number]) == "OUT OF WEIGHT"]

for weight in range(500, 6000, 500):
    piece = f"{pounds(weight)} lb"
    offers = [f"set {number} can take {piece}: {how}" for number in rail if (how := advice(rail[number], weight))]
    assert printed("fit", pounds(weight)) == (offers or [f"no set can take {piece}"]), weight

audit = iter(printed("audit"))
for at, (number, lineset) in enumerate(entries, 1):
    assert next(audit).startswith(f"entry {at}, "), at
    assert number is None or next(audit) == f"  {state(lineset)}", at
verdict_line = f"replayed {len(entries):,} entries, and the result matches the rail on record:"
assert list(audit) == ["", verdict_line, *printed("status")]
print(f"{len(entries)} entries, and the last change took {duration * 1000:.0f} ms")
