#!/usr/bin/env python3
"""Looks at pictures of the page, to see that nothing hides or dims its text.

A page test can only read a canvas's pixels, so this has `stet eval` take the pictures.
"""
import re
import struct
import subprocess
import sys
import zlib
from itertools import groupby

# After street 9, each scene has a stroke refused in a window of this size, and takes this house's
# side. Then it gives a button the focus, which brings up the pen's keys, and waits this many
# milliseconds. A long wait sees the notice off the heading.
SCENES = [
    (390, 664, 230, 200),
    (390, 664, 230, 5000),
    (375, 553, 500, 200),
    (390, 844, 837, 200),
    (844, 390, 100, 200),
    (960, 600, 500, 200),
]

# The background of the words and the card, and the most of each color in the words' text.
DARKEST, BRIGHTEST = (0x10, 0x1C, 0x29), (0xF7, 0xE7, 0xEE)

# How red the text is in each of the panels that can be seen through.
PANELS = {".heading p, .legend li, .legend p, .pen-keys": 0xB9, ".figures dd": 0xF7}

COVERS, WORDS, CARD = ".report, .household, .toast", ".report p", ".household :is(h2, p)"
SELECTORS = [COVERS, WORDS, CARD, *PANELS]


def name_of(scene):
    return "legible-{}-{}-{}-{}".format(*scene)


def steps_of(scene):
    width, height, house, pause = scene
    shown = f"shown: Viewport {{ size: vec2({width}, {height}) }}"
    return [
        f"tab.resize({width}, {height})",
        "wait(200ms)",
        f"flick(tab, town, first_town.to_hamlet, {shown})",
        f"tap(tab, town.houses[{house}].plot.center, {shown})",
        'tab.click("Take their side")',
        'tab.press("shift")',
        'tab.focus("Zoom in")',
        f"wait({pause}ms)",
        f'tab.screenshot("{name_of(scene)}")',
        *(f'trace(tab.bounding_boxes(css("{selector}")))' for selector in SELECTORS),
        'tab.click("Leave this house")',
        'tab.press("ctrl+z")',
    ]


def take_pictures():
    """Returns each scene's boxes by selector, as (left, top, right, bottom)."""
    steps = ["(tab, town) = (open_town(), Town(1))", "flick(tab, town, first_town.west_lane)"]
    steps += [step for scene in SCENES for step in steps_of(scene)]
    command = ["stet", "eval", "site/src/tests/helpers/on_page.tests", "-v", "--for", "8m"]
    run = subprocess.run(command, input="; ".join(steps), capture_output=True, text=True)
    traces = [line for line in run.stdout.splitlines() if "traced tab." in line]
    if run.returncode != 0 or len(traces) != len(SCENES) * len(SELECTORS):
        sys.exit(run.stdout + run.stderr)

    return [{selector: boxes_in(traces.pop(0)) for selector in SELECTORS} for _ in SCENES]


def boxes_in(trace):
    found = re.findall(r"x: (\S+), y: (\S+), width: (\S+), height: (\S+) }", trace)
    assert found, trace
    numbers = [map(float, box) for box in found]
    return [tuple(map(round, (x, y, x + w, y + h))) for x, y, w, h in numbers]


def read_png(path):
    with open(path, "rb") as file:
        data = file.read()

    width, height, depth, kind = struct.unpack(">IIBB", data[16:26])
    assert depth == 8
    size, packed, at = {2: 3, 6: 4}[kind], b"", 8
    while at < len(data):
        length, tag = struct.unpack(">I4s", data[at : at + 8])
        if tag == b"IDAT":
            packed += data[at + 8 : at + 8 + length]
        at += length + 12

    raw, stride = zlib.decompress(packed), width * size + 1
    rows, above = [], bytes(stride + size)
    for y in range(height):
        method, row = raw[y * stride], bytearray(size) + raw[y * stride + 1 : (y + 1) * stride]
        for i in range(size, len(row)):
            left, up, corner = row[i - size], above[i], above[i - size]
            nearest = min(left, up, corner, key=lambda it: abs(left + up - corner - it))
            row[i] = (row[i] + (0, left, up, (left + up) // 2, nearest)[method]) % 256
        rows.append([row[i : i + 3] for i in range(size, len(row), size)])
        above = row

    return rows


def pixels_in(rows, box):
    left, top, right, bottom = box
    return [pixel for row in rows[top:bottom] for pixel in row[left:right]]


def overlap(one, other):
    return one[0] < other[2] and other[0] < one[2] and one[1] < other[3] and other[1] < one[3]


def is_dimmed(rows, box, red):
    """Whether the top or the bottom half of some line of text never reaches its full color."""
    left, top, right, bottom = box
    peaks = [max(pixel[0] for pixel in row[left:right]) for row in rows[top:bottom]]
    lines = [list(line) for is_inked, line in groupby(peaks, lambda it: it > 40) if is_inked]
    halves = [half for line in lines for half in (line[: len(line) // 2], line[len(line) // 2 :])]
    return not lines or any(max(half) < red - 5 for half in halves if half)


def faults_of(name, boxes):
    rows = read_png(f"tmp/screenshots/{name}.png")
    for box in boxes[WORDS] + boxes[CARD]:
        if any(pixel[i] < DARKEST[i] for pixel in pixels_in(rows, box) for i in range(3)):
            yield f"{name}: the words or the card at {box} are dimmed"

    for box in boxes[WORDS]:
        if any(pixel[i] > BRIGHTEST[i] for pixel in pixels_in(rows, box) for i in range(3)):
            yield f"{name}: something is drawn over the words at {box}"

    for selector, red in PANELS.items():
        for box in boxes[selector]:
            if not any(overlap(box, it) for it in boxes[COVERS]) and is_dimmed(rows, box, red):
                yield f"{name}: {selector} at {box} is dimmed"


pictures = zip(map(name_of, SCENES), take_pictures())
faults = [fault for name, boxes in pictures for fault in faults_of(name, boxes)]
sys.exit("\n".join(faults) or None)
