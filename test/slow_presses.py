#!/usr/bin/env python3
# Double taps on a slow phone, where the second is made before the page has dealt with the first.
import sys, time

sys.dont_write_bytecode = True
from chromium import expect, open_tab

ROSETTA = (
    "Your rod: aqua rod, coated white, pinched to 12 points, coated red, coated white, "
    "pinched to 12 points"
)


# Each touch carries the time that the hand made it, so a busy machine can't stretch the gap.
def tap(tab, *places, apart=0.15):
    start = time.time()
    for number, (x, y) in enumerate(places):
        for kind, points, delay in [("touchStart", [{"x": x, "y": y}], 0), ("touchEnd", [], 0.04)]:
            when = start + number * apart + delay
            time.sleep(max(0, when - time.time()))
            tab.send("Input.dispatchTouchEvent", type=kind, touchPoints=points, timestamp=when)

    tab.settle()
    time.sleep(1)
    tab.settle()


def slow_down(tab, times):
    tab.call("Emulation.setCPUThrottlingRate", rate=times)


with open_tab() as tab:
    tab.resize(390, 800, is_phone=True)
    tab.visit()
    tab.play("Pattern book", "Rosetta", "Dip in white", "Pinch to 12 points", "Dip in red")
    tab.play("Dip in white", "Pinch to 12 points", "Pattern book")
    slow_down(tab, 4)
    tap(tab, (250, 760), (250, 760))
    expect(tab.work(), ["Rosetta", "5", ROSETTA])

    slow_down(tab, 1)
    tab.visit()
    tab.play("Pattern book", "Rosetta")
    expect(tab.work(), ["Rosetta", "5", ROSETTA])

    tab.play("Pattern book")
    slow_down(tab, 4)
    tap(tab, (250, 760))
    tap(tab, tab.middle("Start over"))
    expect(tab.work(), ["Rosetta", "0", "Your rod: aqua rod"])
