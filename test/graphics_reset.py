#!/usr/bin/env python3
# Crashes the browser's graphics process, which wipes every canvas, as a driver's reset would.
import sys, time

sys.dont_write_bytecode = True
from chromium import expect, open_tab

ACCELERATED = ["--enable-gpu", "--use-gl=angle", "--use-angle=swiftshader", "--ignore-gpu-blocklist"]

# Every canvas on the page, shrunk to 48 pixels a side.
PICTURES = """[...document.querySelectorAll("canvas")].map(canvas => {
  const pen = new OffscreenCanvas(48, 48).getContext("2d", { willReadFrequently: true });
  pen.imageSmoothingQuality = "high";
  pen.drawImage(canvas, 0, 0, 48, 48);
  return [...pen.getImageData(0, 0, 48, 48).data];
})"""


def reset_graphics(tab):
    tab.value("""restored = false;
      document.addEventListener("contextrestored", () => restored = true, true)""")
    tab.send("Browser.crashGpuProcess")
    tab.wait_until("restored")


def look_alike(one, other):
    return len(one) == len(other) and all(
        sum(abs(a - b) for a, b in zip(*pair)) < len(pair[0]) for pair in zip(one, other)
    )


def expect_soon(what, condition):
    deadline = time.monotonic() + 15
    while not condition():
        assert time.monotonic() < deadline, f"After a reset, {what} didn't come back"
        time.sleep(0.2)


def expect_all_back(tab, what):
    before = tab.value(PICTURES)
    assert before and all(any(picture) for picture in before)
    state = "[document.body.innerText, { ...localStorage }, document.activeElement.id]"
    work = tab.value(state)
    reset_graphics(tab)
    expect_soon(what, lambda: look_alike(tab.value(PICTURES), before))
    expect(tab.value(state), work)


def the_bench(tab):
    tab.play("Pattern book", "Daisy", "Dip in white")
    expect_all_back(tab, "the bench")
    expect(tab.work(), ["Daisy", "1", "Your rod: yellow rod, coated white"])


for case in [the_bench]:
    with open_tab(*ACCELERATED) as tab:
        tab.resize(1000, 700)
        tab.reduce_motion()
        tab.visit()
        case(tab)
