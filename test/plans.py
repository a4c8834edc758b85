#!/usr/bin/env python3
"""Runs the costliest plans of 10,000 steps through $PROGRAM, and kills and watches long plans."""
import os
import random
import subprocess
import time

PROGRAM = os.environ["PROGRAM"]
STEPS = 10_000
HARDWARE = "--rating 1000000 --capacity 1000000 --brick 1 --tolerance 0"
rng = random.Random(1)


def printed(*words):
    # Another change waits some 20 s for the log, so no plan may come near that.
    result = subprocess.run([PROGRAM, *words], capture_output=True, encoding="utf-8", timeout=10)
    assert result.returncode == 0, (words, result.stderr)
    return result.stdout.splitlines()


def write_plan(steps):
    with open("plan.txt", "w", encoding="utf-8") as file:
        file.write("\n".join(steps))


def log_plan(book, steps, sets, entries):
    write_plan(steps)
    report = printed(book, "plan", "plan.txt")
    assert [line.split(":")[0] for line in report if line.startswith("set ")] == [f"set {number}" for number in sets]
    assert f"replayed {entries:,} entries, and the result matches the rail on record:" in printed(book, "audit")


names = [f'"Caf\u00e9 M\u00fcller {number}"' for number in range(STEPS)]
log_plan("large", [f"install {number + 1} {HARDWARE}" for number in range(STEPS)], range(1, STEPS + 1), STEPS)
log_plan("large", [f"hang 1 {name} 1" for name in names], [1], 2 * STEPS)
log_plan("large", [f"move {1 + turn % 2} {names[0]} {2 - turn % 2}" for turn in range(STEPS)], [1, 2], 4 * STEPS)
log_plan("large", [f"opening {name}" for name in names], [], 5 * STEPS)

log_plan("weighed", [f"install 1 {HARDWARE}"] + [f"hang 1 {name} 1" for name in names], [1], 1 + STEPS)
log_plan("weighed", [f"weigh 1 {name} 2.5" for name in names], [1], 1 + 2 * STEPS)
assert printed("weighed", "status", "1")[0].startswith("set 1: pipe 25000 lb, ")


def plans_on_record():
    """Each plan below adds 10,000 bricks, so any other count is part of one."""
    bricks = int(printed("book", "status", "1")[0].split(", ")[1].split()[0].replace(",", ""))
    assert bricks % STEPS == 0, bricks
    return bricks // STEPS


def start_plan():
    with open("out", "w") as out:
        return subprocess.Popen([PROGRAM, "book", "plan", "plan.txt"], stdout=out)


printed("book", "install", "1", *HARDWARE.split())
write_plan(["bricks 1 --add 1"] * STEPS)
started = time.monotonic()
together = [start_plan() for _ in range(3)]
while any(process.poll() is None for process in together):
    plans_on_record()
assert [process.returncode for process in together] == [0, 0, 0] and plans_on_record() == 3
duration = time.monotonic() - started

for _ in range(30):
    before = plans_on_record()
    process = start_plan()
    time.sleep(rng.random() * duration)
    process.kill()
    process.wait()
    assert plans_on_record() - before in ([1] if os.path.getsize("out") else [0, 1])
print(f"{plans_on_record() - 3} of 30 killed plans were kept")
printed("book", "audit")
