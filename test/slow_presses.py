#!/usr/bin/env python3
# Double taps on a slow phone, where the second is made before the page has dealt with the first.
import itertools, json, sys, time

sys.dont_write_bytecode = True
from chromium import expect, open_tab

ROSETTA = (
    "Your rod: aqua rod, coated white, pinched to 12 points, coated red, coated white, "
    "pinched to 12 points"
)


# Each touch carries the time that the hand made it, so a busy machine can't stretch the gap.
def tap(tab, *places, apart=0.15):
    start = time.time()
    for number, (x, y) in enumerate(places):
        for kind, points, delay in [("touchStart", [{"x": x, "y": y}], 0), ("touchEnd", [], 0.04)]:
            when = start + number * apart + delay
            time.sleep(max(0, when - time.time()))
            tab.send("Input.dispatchTouchEvent", type=kind, touchPoints=points, timestamp=when)

    tab.settle()
    time.sleep(1)
    tab.settle()


def slow_down(tab, times):
    tab.call("Emulation.setCPUThrottlingRate", rate=times)


def a_flower_opens_with_its_moves(tab):
    tab.play("Pattern book", "Rosetta", "Dip in white", "Pinch to 12 points", "Dip in red")
    tab.play("Dip in white", "Pinch to 12 points", "Pattern book")
    slow_down(tab, 4)
    tap(tab, (250, 760), (250, 760))
    expect(tab.work(), ["Rosetta", "5", ROSETTA])

    slow_down(tab, 1)
    tab.visit()
    tab.play("Pattern book", "Rosetta")
    expect(tab.work(), ["Rosetta", "5", ROSETTA])

    tab.play("Pattern book")
    slow_down(tab, 4)
    tap(tab, (250, 760))
    tap(tab, tab.middle("Start over"))
    expect(tab.work(), ["Rosetta", "0", "Your rod: aqua rod"])


def taps_on_what_was_offered_all_count(tab):
    tab.play("Pattern book", "Free bench")
    (x, y), (next_x, _) = tab.middle("Dip in white"), tab.middle("Dip in yellow")
    slow_down(tab, 4)

    # These land on the near edges of two pots.
    between = (x + next_x) / 2
    tap(tab, (between - 8, y), (between + 8, y), (between - 8, y), (between + 8, y))
    expect(tab.work()[2], "Your rod: yellow rod" + ", coated white, coated yellow" * 2)
    x, y = tab.middle("Undo")
    tap(tab, (x, y), (x + 12, y - 5))
    expect(tab.work()[2], "Your rod: yellow rod, coated white, coated yellow")

    tab.play("Bundle 8 copies")
    x, y = tab.middle("Cancel")
    tap(tab, (x, y), (x + 20, y + 5), apart=0.45)
    expect(tab.work()[2], "Your rod: yellow rod, coated white, coated yellow")


def the_target_is_only_enlarged_by_two_taps_of_its_own(tab):
    tab.play("Pattern book")
    place = (100, 340)
    slow_down(tab, 4)
    tap(tab, place, place)
    expect(tab.value("document.elementFromPoint(%f, %f).id" % tuple(place)), "target")
    expect(tab.value("target.width"), 880)
    tap(tab, place, place)
    assert tab.value("target.width") > 880


def a_copy_takes_no_other_rod_out(tab):
    coats = itertools.permutations(["white", "yellow", "pink", "violet", "blue", "aqua", "green"], 2)
    canes = [
        {"name": f"Rod {number}", "core": "red", "moves": [{"dip": color} for color in colors]}
        for number, colors in enumerate(coats)
    ]
    tab.value(f"localStorage.tray = {json.dumps(json.dumps({'canes': canes}))}")
    tab.visit()
    tab.play("Paperweight", "Hold still", "Copy in another color")
    slow_down(tab, 4)
    place = tab.middle("Copy Rod 41")
    tap(tab, place, place)
    expect(tab.value('document.querySelector("dialog [role=status]")?.textContent'),
           "Choose the color to change.")
    tab.play("Change red", "To white")
    place = tab.middle("Keep the copy")
    tap(tab, place, place)
    expect(tab.value('document.querySelectorAll(".tray [aria-pressed=true]").length'), 43)


def dismissing_a_notice_presses_nothing_under_it(tab):
    tab.value('Storage.prototype.setItem = () => { throw new DOMException("", "QuotaExceededError") }')
    tab.play("Pattern book", "Free bench", "Dip in red")
    pot_x, pots_y = tab.middle("Dip in aqua")
    place = (pot_x, tab.middle("Dismiss")[1])
    tab.value(f"scrollBy(0, {pots_y - place[1]})")
    there = 'document.elementFromPoint(%f, %f).closest("button").textContent' % place
    expect(tab.value(there), "Dismiss")
    slow_down(tab, 6)
    tap(tab, place, place)
    expect([tab.value(there), tab.work()[2]], ["Aqua", "Your rod: yellow rod, coated red"])


for case in [
    a_flower_opens_with_its_moves,
    taps_on_what_was_offered_all_count,
    the_target_is_only_enlarged_by_two_taps_of_its_own,
    a_copy_takes_no_other_rod_out,
    dismissing_a_notice_presses_nothing_under_it,
]:
    with open_tab() as tab:
        tab.resize(390, 800, is_phone=True)
        tab.visit()
        case(tab)
