#!/usr/bin/env python3
# Someone with only a keyboard has to see where the focus is. A page test can't read the screen's
# pixels, so this compares screenshots: at each stop of the Tab key, and with the focus nowhere.
import functools, pathlib, struct, subprocess, sys, zlib

# A focus ring round the smallest control changes more pixels than this.
LEAST_PIXELS = 100

SHOTS = pathlib.Path("tmp/screenshots")


def click(*buttons):
    return [f"tab.click({button})" for button in buttons]


def on_target(*keys):
    return [f'tab.press_in("The target", "{key}"); wait(1s)' for key in keys]


TO_COPY = click('"Dip in white"', '"Dip in blue"', '"Paperweight"', '"Copy in another color"')

# The steps that lead to each scene. Between them they have every way that a control is marked. Each
# has to fit the window, or Tab would scroll it, and every pixel would change.
SCENES = {
    "hinted-tool": click('"Hint"'),
    "hinted-undo": click('"Dip in blue"', '"Hint"'),
    "result": click('"Dip in white"', '"Dip in blue"'),
    "free-bench": click('"Pattern book"', 'css("strong", text: "Free bench")'),
    "hinted-rod": click(
        '"Pattern book"', 'css("strong", text: "Marguerite")', '"Dip in green"', '"Hint"'
    ),
    "hinted-fresh-rod": click(
        '"Pattern book"', 'css("strong", text: "Marguerite")', '"Dip in red"', '"Hint"'
    ),
    "paperweight": click('"Dip in white"', '"Dip in blue"', '"Paperweight"'),
    "zoomed-once": on_target("+"),
    "zoomed-twice": on_target("+", "+"),
    "zoomed-fully-and-panned": on_target("+", "+", "+", "+", "left", "up"),
    "taken-out": click('"Dip in white"', '"Dip in blue"', '"Paperweight"', '"Bullseye"'),
    "rod-to-copy": TO_COPY,
    "copy": TO_COPY + click('"Copy Bullseye"', '"Change red"', '"To green"'),
}

# A click on the title, or a dialog's, takes the focus away, and Tab then starts from the top.
STEPS = """tab = open_blank_tab(); tab.set_reduced_motion(true); tab.resize(1000, 900); tab.visit("/"); \
{lead}; tab.click(css(if tab.count(css("dialog")) == 0 {{ "h1" }} else {{ "dialog h2" }})); \
tab.screenshot("focus-{scene}-0"); \
for stop in 1..50 {{ tab.press("tab"); if tab.count(css(":focus")) == 0 {{ break }}; \
tab.screenshot("focus-{scene}-{{stop}}") }}
"""


# The screenshots share most of their rows, so each is only worked out once.
@functools.cache
def unfiltered(method, changes, above):
    row, left, corner = [], 0, 0
    for change, up in zip(changes, above):
        if method == 4:
            guess = min(left, up, corner, key=lambda near: abs(left + up - corner - near))
        else:
            guess = (0, left, up, (left + up) // 2)[method]
        left, corner = (change + guess) % 256, up
        row.append(left)
    return bytes(row)


def greens(path):
    """The green in each row of a PNG, which is enough to tell a ring from what's behind it."""
    data, at, packed = path.read_bytes(), 8, b""
    width, height, depth, kind = struct.unpack(">IIBB", data[16:26])
    assert depth == 8
    size = {2: 3, 6: 4}[kind]
    while at < len(data):
        length, name = struct.unpack(">I4s", data[at:at + 8])
        if name == b"IDAT":
            packed += data[at + 8:at + 8 + length]
        at += length + 12

    raw, stride, rows = zlib.decompress(packed), 1 + size * width, [bytes(width)]
    for start in range(0, height * stride, stride):
        rows.append(unfiltered(raw[start], raw[start + 2:start + stride:size], rows[-1]))
    return rows[1:]


def changed_pixels(before, after):
    return {
        (x, y)
        for y, (old, new) in enumerate(zip(before, after)) if old != new
        for x, (one, other) in enumerate(zip(old, new)) if abs(one - other) > 40
    }


for old in SHOTS.glob("focus-*.png"):
    old.unlink()

steps = "".join(STEPS.format(scene=scene, lead="; ".join(lead)) for scene, lead in SCENES.items())
subprocess.run(
    ["stet", "eval", "site/src/app.stet"],
    input=steps, text=True, check=True, stdout=subprocess.DEVNULL,
)

faults = []
for scene in SCENES:
    nowhere = greens(SHOTS / f"focus-{scene}-0.png")
    count = len(list(SHOTS.glob(f"focus-{scene}-[1-9]*.png")))
    assert count >= 5, f"Tab hardly stopped in {scene}"
    last_ring = set()
    for stop in range(1, count + 1):
        shot = SHOTS / f"focus-{scene}-{stop}.png"
        ring = changed_pixels(nowhere, greens(shot))
        if len(ring) < LEAST_PIXELS:
            faults.append(f"The focus doesn't show in {shot}")
        elif len(ring & last_ring) > len(last_ring) / 2:
            faults.append(f"The last stop's ring still shows in {shot}")
        last_ring = ring

if faults:
    sys.exit("\n".join(faults))
