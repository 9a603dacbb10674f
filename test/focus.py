#!/usr/bin/env python3
# Someone with only a keyboard has to see where the focus is. A page test can't read the screen's
# pixels, so this compares screenshots: with the focus on a control, and with it nowhere.
import pathlib, struct, subprocess, sys, zlib

# A focus ring round the smallest control changes more pixels than this.
LEAST_PIXELS = 100

SHOTS = pathlib.Path("tmp/screenshots")


def greens(path):
    """The green of each pixel in a PNG, which is enough to tell a ring from what's behind it."""
    data, at, packed = path.read_bytes(), 8, b""
    width, height, depth, kind = struct.unpack(">IIBB", data[16:26])
    assert depth == 8
    size = {2: 3, 6: 4}[kind]
    while at < len(data):
        length, name = struct.unpack(">I4s", data[at:at + 8])
        if name == b"IDAT":
            packed += data[at + 8:at + 8 + length]
        at += length + 12

    raw, stride = zlib.decompress(packed), 1 + size * width
    pixels, above = [], [0] * width
    for start in range(0, height * stride, stride):
        method, row, left, corner = raw[start], [], 0, 0
        for change, up in zip(raw[start + 2:start + stride:size], above):
            if method == 4:
                guess = min(left, up, corner, key=lambda near: abs(left + up - corner - near))
            else:
                guess = (0, left, up, (left + up) // 2)[method]
            left, corner = (change + guess) % 256, up
            row.append(left)
        pixels += row
        above = row
    return pixels


for old in SHOTS.glob("focus-*.png"):
    old.unlink()

subprocess.run(["stet", "eval", "site/src/app.stet"], check=True, text=True, stdout=subprocess.DEVNULL, input="""
tab = open_tab("/"); tab.set_reduced_motion(true); tab.click("Hint"); tab.click(css("h1"))
  tab.screenshot("focus-nowhere")
  tab.press_in("Dip in red", "shift+tab"); tab.screenshot("focus-hinted")
""")

nowhere, hinted = greens(SHOTS / "focus-nowhere.png"), greens(SHOTS / "focus-hinted.png")
if sum(abs(one - other) > 40 for one, other in zip(nowhere, hinted)) < LEAST_PIXELS:
    sys.exit("The hinted tool doesn't show that it has the focus.")
