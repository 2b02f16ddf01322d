#!/usr/bin/env python3
"""Runs a banquet through the built program, $PROGRAM, on a pseudo-terminal. There's too little time
to cook it, so every mark starts a search. The program is killed partway, and has to resume. That's
done with one course, in a file from before there were any, and then with several. Last, a
step is recorded as long ago as it can be, and then another with its end."""
import fcntl
import json
import os
import pty
import random
import select
import shutil
import struct
import subprocess
import sys
import termios
import time

DISHES = int(sys.argv[1]) if len(sys.argv) > 1 else 100
COURSES = int(sys.argv[2]) if len(sys.argv) > 2 else 7


def make_step(rng, number):
    step = {"name": f"Step {number}", "minutes": rng.randint(5, 40), "hands": rng.randint(0, 2)}
    if rng.random() < 0.3:
        step["heat"] = {"degrees": rng.choice([160, 180, 220]), "racks": rng.randint(1, 2)}
    return step


def write_meal(courses):
    rng = random.Random(1)
    dishes = [
        {
            "name": f"Dish {number}",
            "wait_minutes": rng.choice([30, 120, 600]),
            "steps": [make_step(rng, position) for position in range(5)],
        }
        for number in range(DISHES)
    ]
    kitchen = {"cooks": [f"Cook {n}" for n in range(1 + DISHES // 4)], "ovens": [4] * (1 + DISHES // 10)}
    meal = {"serve_at": int(time.time()) + 600, "kitchen": kitchen, "dishes": dishes}
    if courses > 1:
        meal["courses"] = [{"name": f"Course {n}", "gap_minutes": 20} for n in range(courses)]
        for dish in dishes:
            dish["course"] = rng.randrange(courses)
    shutil.rmtree("banquet", ignore_errors=True)
    os.makedirs("banquet")
    with open("banquet/meal.json", "w") as file:
        json.dump(meal, file)


def marks():
    with open("banquet/meal.json") as file:
        dishes = json.load(file)["dishes"]
    marked = [step["progress"] for dish in dishes for step in dish["steps"]]
    return [progress for progress in marked if progress != "waiting"]


def states():
    return [name for progress in marks() for name in progress]


class Program:
    def __init__(self):
        self.keyboard, terminal = pty.openpty()
        fcntl.ioctl(terminal, termios.TIOCSWINSZ, struct.pack("4H", 40, 140, 0, 0))
        command = [os.environ["PROGRAM"], "banquet"]
        self.process = subprocess.Popen(command, stdin=terminal, stdout=terminal)
        os.close(terminal)

    def press(self, keys, expected):
        """Types the keys, and waits for a word. Only changes are drawn, so Ctrl-L asks for all."""
        began, output = time.monotonic(), b""
        os.write(self.keyboard, keys + b"\x0c" if keys else b"")
        while expected not in output:
            left = began + 60 - time.monotonic()
            assert left > 0 and select.select([self.keyboard], [], [], left)[0], (expected, output)
            output += os.read(self.keyboard, 65536)
        print(f"{expected.decode()}: {time.monotonic() - began:.2f} s")


def serve(courses):
    write_meal(courses)
    first = Program()
    try:
        first.press(b"", b"late,")
        first.press(b"s", b"started")
    finally:
        first.process.kill()
        first.process.wait()
    assert states() == ["underway"], states()

    second = Program()
    try:
        second.press(b"", b"UNDERWAY")
        second.press(b"\x1b[Dl", b"late.")
        second.press(b"d", b"done.")
        second.press(b"1", b"zoom")
        second.press(b"3", b"Kitchen")
        second.press(b"cCanapes\r", b"saved.")
        second.press(b"q", b"\x1b[?1049l")  # This gives the shell its screen back.
        assert second.process.wait(60) == 0
    finally:
        second.process.kill()
    assert states() == ["done"], states()


def record_afterwards(courses):
    write_meal(courses)
    program = Program()
    try:
        program.press(b"", b"late,")
        began = int(time.time())
        program.press(b"S999\r", b"UNDERWAY")
        program.press(b"D998\r", b"was")
        program.press(b"S997\t1\rq", b"\x1b[?1049l")
        assert program.process.wait(60) == 0
    finally:
        program.process.kill()
    [slot, whole] = sorted((progress["done"] for progress in marks()), key=lambda each: each["start"])
    assert began <= slot["start"] + 999 * 60 <= slot["end"] + 998 * 60 <= time.time(), slot
    assert began <= whole["start"] + 997 * 60 == whole["end"] + 60 <= time.time(), whole


serve(1)
serve(COURSES)
record_afterwards(COURSES)
