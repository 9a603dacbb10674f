#!/usr/bin/env python3
# Crashes the browser's graphics process, which wipes every canvas, as a driver's reset would.
import sys, time

sys.dont_write_bytecode = True
from chromium import expect, open_tab

ACCELERATED = [
    "--enable-gpu", "--use-gl=angle", "--use-angle=swiftshader", "--ignore-gpu-blocklist",
    "--disable-gpu-process-crash-limit",
]

BULLSEYE_AND_DAISY = [
    "Dip in white", "Dip in blue", "Pattern book", "Daisy", "Dip in white", "Bundle 8 copies",
    "Around rod 1", "Dip in green",
]

SHRUNK = """picture => {
  const pen = new OffscreenCanvas(48, 48).getContext("2d", { willReadFrequently: true });
  pen.imageSmoothingQuality = "high";
  pen.drawImage(picture, 0, 0, 48, 48);
  return [...pen.getImageData(0, 0, 48, 48).data];
}"""

# These are found on the page, so that a canvas that's added later is compared too.
PICTURES = f'[...document.querySelectorAll("canvas")].map({SHRUNK})'


def reset_graphics(tab):
    tab.value("""restored = false;
      document.addEventListener("contextrestored", () => restored = true, true)""")
    tab.send("Browser.crashGpuProcess")
    tab.wait_until("restored")


def look_alike(one, other):
    return len(one) == len(other) and all(
        sum(abs(a - b) for a, b in zip(*pair)) < len(pair[0]) for pair in zip(one, other)
    )


def expect_soon(what, condition):
    deadline = time.monotonic() + 60
    while not condition():
        assert time.monotonic() < deadline, f"After a reset, {what} didn't come back"
        time.sleep(0.2)


def expect_all_back(tab, what):
    before = tab.value(PICTURES)
    assert before and all(any(picture) for picture in before)
    state = "[document.body.innerText, { ...localStorage }, document.activeElement.id]"
    work = tab.value(state)
    reset_graphics(tab)
    expect_soon(what, lambda: look_alike(tab.value(PICTURES), before))
    expect(tab.value(state), work)


def the_bench(tab):
    tab.play("Pattern book", "Daisy", "Dip in white")
    expect_all_back(tab, "the bench")
    expect(tab.work(), ["Daisy", "1", "Your rod: yellow rod, coated white"])


def a_zoomed_target_and_a_waiting_bundle(tab):
    tab.play("Pattern book", "Daisy", "Dip in white", "Zoom in", "Bundle 8 copies")
    tab.wait_until("target.width > 880")
    expect_all_back(tab, "a zoomed target")


def the_other_screens(tab):
    tab.play(*BULLSEYE_AND_DAISY, "Pattern book")
    expect_all_back(tab, "the book")
    tab.play("Free bench")
    expect_all_back(tab, "the free bench")
    tab.play("Paperweight", "Copy in another color", "Copy Daisy", "Change green", "To red")
    expect_all_back(tab, "a copy's preview, the tray and a still paperweight")
    tab.value('document.querySelector("dialog footer button").click()')
    expect(rods_in(saved_picture(tab)), ["Bullseye", "Daisy"])


def rods_in(picture):
    """Only Bullseye has red in it, and only Daisy has green."""
    pixels = list(zip(picture[0::4], picture[1::4], picture[2::4]))
    has_red = any(r > 150 and g < 90 and b < 90 for r, g, b in pixels)
    has_green = any(g > r + 50 and g > b + 25 for r, g, b in pixels)
    return ["Bullseye"] * has_red + ["Daisy"] * has_green


def saved_picture(tab):
    tab.value("""saved = null;
      URL.createObjectURL = file => { saved = file; return "" };
      HTMLAnchorElement.prototype.click = () => {}""")
    tab.play("Save a picture")
    tab.wait_until("saved")
    return tab.value(f"createImageBitmap(saved).then({SHRUNK})")


def a_turning_paperweight_and_its_picture(tab):
    tab.play(*BULLSEYE_AND_DAISY, "Paperweight", "Keep turning")
    reset_graphics(tab)
    rods = [["Bullseye", "Daisy"], ["Bullseye"], ["Daisy"]]
    expect_soon("a turning paperweight", lambda: list(map(rods_in, tab.value(PICTURES))) == rods)
    expect(rods_in(saved_picture(tab)), rods[0])


for case in [
    the_bench,
    a_zoomed_target_and_a_waiting_bundle,
    the_other_screens,
    a_turning_paperweight_and_its_picture,
]:
    with open_tab(*ACCELERATED) as tab:
        tab.resize(1000, 700)
        tab.reduce_motion()
        tab.visit()
        case(tab)
