#!/usr/bin/env python3
"""Checks that a notice's button can be read, at rest and under the pointer.

A page test can't see colors, so this takes pictures and looks at their pixels.
"""
import re
import struct
import subprocess
import zlib

STEPS = (
    'tab = open_tab("/"); other = open_tab("/"); tab.click("Add a job"); tab.type("Work", "Fel"); '
    'other.click("End the day"); other.click("Start Wednesday"); tab.press("t"); wait(3s); '
    'tab.screenshot("notice"); tab.hover("Dismiss"); wait(1s); tab.screenshot("notice-hover"); '
    'tab.bounding_box("Dismiss")\n'
)


def green_rows(path):
    """The green of each pixel in a PNG, which is near enough to its brightness."""
    data = open(path, "rb").read()
    width, height, _, color_type = struct.unpack(">IIBB", data[16:26])
    packed, at = b"", 8
    while at < len(data):
        size, kind = struct.unpack(">I4s", data[at : at + 8])
        if kind == b"IDAT":
            packed += data[at + 8 : at + 8 + size]
        at += size + 12

    raw, step = zlib.decompress(packed), {2: 3, 6: 4}[color_type]
    stride, rows = 1 + width * step, [[0] * (width + 1)]
    for y in range(height):
        line, row = raw[y * stride : (y + 1) * stride], [0]
        for x, byte in enumerate(line[2::step]):
            left, up, corner = row[x], rows[-1][x + 1], rows[-1][x]
            paeth = min((left, up, corner), key=lambda it: abs(left + up - corner - it))
            row.append((byte + (0, left, up, (left + up) // 2, paeth)[line[0]]) % 256)
        rows.append(row)

    return [row[1:] for row in rows[1:]]


printed = subprocess.check_output(["stet", "eval", "site/src/app.stet"], input=STEPS, text=True)
box = re.search(r"x: ([\d.]+), y: ([\d.]+), width: ([\d.]+), height: ([\d.]+)", printed)
x, y, width, height = (round(float(number)) for number in box.groups())
for name in ("notice", "notice-hover"):
    # The margin leaves out the button's border and its round corners.
    rows = green_rows(f"tmp/screenshots/{name}.png")[y + 6 : y + height - 6]
    face = [green for row in rows for green in row[x + 6 : x + width - 6]]
    assert max(face) - min(face) >= 150, f"{name}: the button's word doesn't stand out"
