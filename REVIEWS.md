# Reviews

## 2027-01-09, at 2c3a68e

Two bugs, both in how the page takes a press. I found none in the rules of the game.

### Bugs

**1. A press that changes nothing erases the design that another tab saved.**

- Input: on a first visit, open the free bench in tab A, and leave it. In tab B's free bench, dip in
  red, pinch to 6, dip in white, and bundle 6 around rod 2. Close B. In A, press rod 1, which is
  already in hand, or "Start from yellow", which is already chosen. Reload, and open the free bench.
- Right answer: B's design. README.md says that of two tabs' rods, "the one that was changed last is
  saved", and A's was never changed.
- What it did: showed a plain yellow rod. The design was gone from the browser's storage, with no
  warning and no `.replaced` key.

**2. On a phone, a double tap on "Keep the copy" takes an unrelated rod out of the paperweight.**

- Input: a touch screen at 390 by 800, and a tray of the book's 24 flowers and Wildflowers 1 to 24,
  all with seats. Copy Bullseye, changing red to violet. Tap "Keep the copy" twice, 150 ms apart.
- Right answer: the copy is kept, and only Bullseye, the oldest, loses its seat, as in the ticket's
  case 6. The player never saw or chose another rod, and a test asks the same of a double click.
- What it did: kept the copy, and also took out Wildflower 11, which lay under the button. It was
  still out after a reload. That happened in 6 tries of 6, and in 1 of 6 with a tray of 24. It never
  happened with a mouse, at 1280 by 800.
- Likewise, with 56 rods, a double tap on Daisy, which was crowded out, also gave Edelweiss a seat.
- This depends on timing. I saw it in the built site, in headless Chromium, sending both taps in real
  time without waiting for the page. Keeping the copy took about half a second there.

### For the owner to decide

I saw each of these. README.md allows them or is silent, but they could hurt a player.

- **A tab that was left open replaces newer work.** Beyond bug 1, any real change in it does, even
  "Start from green". The tab never shows the newer rod or warns of it, and Undo can't bring it back.
- **One slip can lose a design for good.** There's no redo, so holding Ctrl+Z empties the free bench.
  After Start over there, one dip loses the cleared design. At a flower, Start over can't be undone
  at all, and it's next to Undo.
- **A double click on a bundle's Cancel also undoes a move,** since the button turns back into Undo.
  At Daisy, after a dip in white, that removes the coat and the move still counts.
- **Undo after a dip that melted in removes the earlier coat.** Dip in white twice and undo once, and
  no white is left.
- **Hints can be had for nothing.** Take hints at Periwinkle, press Start over, and make it in three
  moves, for three stars.
- **A full browser's warning isn't repeated.** Keep a copy, dismiss the warning, and keep another.
  The second shows in the tray with no warning, and both are gone after a reload.
- **A copy that's in the tray already gets no new number,** though the ticket says that a kept copy
  gets the next one. And if a copy makes Bullseye's rod before Bullseye is matched, no rod in the tray
  is ever named Bullseye.
- **A damaged save can repeat a name, or empty the tray.** If My flower 1 can't be read and My flower 2
  can, the next copy is My flower 2 as well. A tray whose text is cut short shows as empty, with no
  word that anything was lost.
- **A long tray is slow.** The paperweight's screen opened in 0.8 s with 24 rods, 1.6 s with 100 and
  5 s with 500, where a press on a rod took 1.2 s. With 48 rods of twelve nested bundles, it opened
  in 5.5 s, and a change of ground took 3 s.

### What else I tried

- In the built site: all 24 flowers and a wildflower, matched by following the hints, and Bouquet
  from a full rack of 22 rods. Ctrl+Z and Escape with nothing focused. Double clicks and taps on the
  winning move, Next flower, a heart, Start over and Undo. Copying at 320 by 568, 390 by 800,
  710 by 900 and 844 by 390.
- Storage that's blocked, and storage that's really full while two tabs keep copies. Once there was
  room, a change in each tab saved every copy.
- All 826 changes of color of the book's flowers. Each is kept, reads back from its JSON, and has
  none of the old color.
- The first 30,000 wildflowers. All grow, none hides a coat, and the first repeat is 807.
