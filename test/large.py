#!/usr/bin/env python3
"""Runs each command of the built program on a large archive, and checks the map against the world
that its scraps were cut from. An argument sets the number of scraps along each side."""
import json
import os
import pty
import random
import re
import select
import sys
import termios
import time

SIDE = int(sys.argv[1]) if len(sys.argv) > 1 else 20
WIDTH, HEIGHT, STEP_X, STEP_Y = 20, 15, 14, 10

random.seed(1)
world = [
    random.choices(".T~#o*SAF", [700, 120, 80, 50, 25, 15, 5, 3, 2], k=SIDE * STEP_X + WIDTH)
    for _ in range(SIDE * STEP_Y + HEIGHT)
]


def make_scrap(column, row):
    """The top half of the world is already locked together, and the rest lies loose."""
    x, y = column * STEP_X, row * STEP_Y
    rows = [
        "".join("?" if random.random() < 0.05 else tile for tile in line[x : x + WIDTH])
        for line in world[y : y + HEIGHT]
    ]
    is_locked = row < SIDE // 2
    return {
        "name": f"shot-{column}-{row}",
        "version": random.choice(["1.0", "2.0"]),
        "source": "",
        "x": x if is_locked else column * (WIDTH + 2),
        "y": y if is_locked else row * (HEIGHT + 2),
        "group": 0 if is_locked else row * SIDE + column,
        "rows": rows,
    }


os.mkdir("world")
with open("world/archive.json", "w") as file:
    scraps = [make_scrap(column, row) for row in range(SIDE) for column in range(SIDE)]
    json.dump({"tiles": [], "scraps": scraps}, file)

child, terminal = pty.fork()
if child == 0:
    termios.tcsetwinsize(0, (50, 160))
    os.execv(os.environ["PROGRAM"], ["lostmap", "world"])


def press(keys, expected, redraw=b"\x0c"):
    start, output = time.monotonic(), b""
    os.write(terminal, keys.encode() + redraw)  # Ctrl-L redraws the cells that haven't changed too.
    while expected.replace(" ", "").encode() not in re.sub(rb"\x1b\[[0-9;?]*[A-Za-z]| ", b"", output):
        assert select.select([terminal], [], [], 60)[0], f"{keys!r} didn't show {expected!r}"
        output += os.read(terminal, 1 << 16)
    print(f"{keys[:12]!r:20} {time.monotonic() - start:.2f} s")
    return output


press("", "quit")
press("gf", "This fit")  # a loose scrap against the rest
press("\x1bv", "Version 1.0 only")
press("vv\x1b[Zf", "This fit")  # the large group against all the loose scraps
press("n", "Ruled out")
press("\x1br", "Ruling 1 of 1")
press("\r", "Took back")

# Keys that are typed during a search do nothing, and Esc ends the run with that search. It's sent
# with no key behind it, since the program then has to wait to tell it from an arrow.
press("a", "0 locks so far")
time.sleep(0.2)
press("X" * 200 + "\x1b", "rulings", redraw=b"")
locks = int(re.search(rb"Locked (\d+) fit", press("", "q quit"))[1])
assert locks <= 1, locks
press("z" * locks + "f", "This fit")
press("\r", "Locked to")
press("j" * 50 + "z", "Undone")
press("u", "Unlocked")
press("z", "Undone")
press("t", "No groups overlap")
press("icq", "to q.")
press("c?", "from q to ?.")
press("\x1bd", "No locked scraps disagree")
press("e", "Exported")
os.write(terminal, b"q")
try:
    while os.read(terminal, 1 << 16):
        pass
except OSError:
    pass  # Linux reports the end of a terminal's output as an error.
_, status, usage = os.wait4(child, 0)
assert status == 0
print(f"peak memory {usage.ru_maxrss // 1024} MB")

with open("world/sources.jsonl") as file:
    cells = [cell for cell in map(json.loads, file) if cell["region"] == 1]
for cell in cells:
    assert cell["shows"] in ("?", world[cell["row"] - 1][cell["column"] - 1]), cell
names = {
    source["scrap"] for cell in cells for each in cell["versions"] for source in each["sources"]
}
assert len(names) == SIDE * (SIDE // 2) + 1
