# Reviews

## 2027-01-09, at 2c3a68e

Two bugs, both in how the page takes a press. I found none in the rules of the game.

### Bugs

**1. A press that changes nothing erases the design that another tab saved.**

- Input: on a first visit, open the free bench in tab A, and leave it. In tab B's free bench, dip in
  red, pinch to 6, dip in white, and bundle 6 around rod 2. Close B. In A, press rod 1, which is
  already in hand, or "Start from yellow", which is already chosen. Reload, and open the free bench.
- Right answer: B's design. README.md says that of two tabs' rods, "the one that was changed last is
  saved", and A's was never changed.
- What it did: showed a plain yellow rod. The design was gone from the browser's storage, with no
  warning and no `.replaced` key.

**2. On a phone, a double tap on "Keep the copy" takes an unrelated rod out of the paperweight.**

- Input: a touch screen at 390 by 800, and a tray of the book's 24 flowers and Wildflowers 1 to 24,
  all with seats. Copy Bullseye, changing red to violet. Tap "Keep the copy" twice, 150 ms apart.
- Right answer: the copy is kept, and only Bullseye, the oldest, loses its seat, as in the ticket's
  case 6. The player never saw or chose another rod, and a test asks the same of a double click.
- What it did: kept the copy, and also took out Wildflower 11, which lay under the button. It was
  still out after a reload. That happened in 6 tries of 6, and in 1 of 6 with a tray of 24. It never
  happened with a mouse, at 1280 by 800.
- Likewise, with 56 rods, a double tap on Daisy, which was crowded out, also gave Edelweiss a seat.
- This depends on timing. I saw it in the built site, in headless Chromium, sending both taps in real
  time without waiting for the page. Keeping the copy took about half a second there.

### For the owner to decide

I saw each of these. README.md allows them or is silent, but they could hurt a player.

- **A tab that was left open replaces newer work.** Beyond bug 1, any real change in it does, even
  "Start from green". The tab never shows the newer rod or warns of it, and Undo can't bring it back.
- **One slip can lose a design for good.** There's no redo, so holding Ctrl+Z empties the free bench.
  After Start over there, one dip loses the cleared design. At a flower, Start over can't be undone
  at all, and it's next to Undo.
- **A double click on a bundle's Cancel also undoes a move,** since the button turns back into Undo.
  At Daisy, after a dip in white, that removes the coat and the move still counts.
- **Undo after a dip that melted in removes the earlier coat.** Dip in white twice and undo once, and
  no white is left.
- **Hints can be had for nothing.** Take hints at Periwinkle, press Start over, and make it in three
  moves, for three stars.
- **A full browser's warning isn't repeated.** Keep a copy, dismiss the warning, and keep another.
  The second shows in the tray with no warning, and both are gone after a reload.
- **A copy that's in the tray already gets no new number,** though the ticket says that a kept copy
  gets the next one. And if a copy makes Bullseye's rod before Bullseye is matched, no rod in the tray
  is ever named Bullseye.
- **A damaged save can repeat a name, or empty the tray.** If My flower 1 can't be read and My flower 2
  can, the next copy is My flower 2 as well. A tray whose text is cut short shows as empty, with no
  word that anything was lost.
- **A long tray is slow.** The paperweight's screen opened in 0.8 s with 24 rods, 1.6 s with 100 and
  5 s with 500, where a press on a rod took 1.2 s. With 48 rods of twelve nested bundles, it opened
  in 5.5 s, and a change of ground took 3 s.

### What else I tried

- In the built site: all 24 flowers and a wildflower, matched by following the hints, and Bouquet
  from a full rack of 22 rods. Ctrl+Z and Escape with nothing focused. Double clicks and taps on the
  winning move, Next flower, a heart, Start over and Undo. Copying at 320 by 568, 390 by 800,
  710 by 900 and 844 by 390.
- Storage that's blocked, and storage that's really full while two tabs keep copies. Once there was
  room, a change in each tab saved every copy.
- All 826 changes of color of the book's flowers. Each is kept, reads back from its JSON, and has
  none of the old color.
- The first 30,000 wildflowers. All grow, none hides a coat, and the first repeat is 807.

## 2027-01-09, again, at 9bbd40b

Three more bugs, and again none in the rules of the game. I saw them all in the built site, in
headless Chromium, and not on a real phone. I didn't try the first review's findings again.

### Bugs

**1. On a slow phone, a double tap on a flower in the book erases its unfinished rod.**

- Input: a touch screen at 390 by 800, with the processor slowed to half by Chromium's throttling. At
  Rosetta, dip in white, pinch to 12, dip in red, dip in white and pinch to 12. Open the pattern book,
  and don't scroll. Tap Rosetta's picture twice, 150 ms apart, at (250, 760).
- Right answer: Rosetta opens with its five moves, as it does after one tap. README.md says that an
  unfinished rod waits until you open its flower, and the player only pressed the flower.
- What it did: the second tap pressed Start over, which had come under the finger. The rod was plain,
  the count was 0, and Undo was disabled. The work was still gone after a reload.
- That happened in 3 tries of 3 at half speed, where the flower took 0.6 s to open, and in 5 of 5 at a
  quarter. It never happened at full speed, or with a mouse. It's like the first review's bug 2, but
  it needs no long tray, and it loses work.

**2. After the browser's graphics are reset, the target and the finished rods stay blank.**

- Input: Chromium with accelerated canvases, for which I used `--enable-gpu --use-gl=angle
  --use-angle=swiftshader --ignore-gpu-blocklist`. At Daisy, dip in white. Send the DevTools command
  `Browser.crashGpuProcess`, which stands in for a graphics driver's reset. Wait until the browser has
  restored the canvases, and then bundle 8 around rod 1.
- Right answer: the pictures come back. SPEC.md says that the page shows a target slice, and the game
  can't be played without one.
- What it did: the target, the rod in hand and the rack went blank, with no message. The bundle
  counted and its rod was drawn, but the target and rod 2 stayed blank.
- Likewise on the paperweight's screen, with Bullseye and Daisy finished. The tray looked empty, and
  the paperweight turned with no rods in it, beside "It holds slices of 2 rods."
- Nothing is lost. Going to another screen and back drew the paperweight and the tray again.

**3. On a short phone, the target and the rod in hand scroll out of view.**

- Input: an upright touch screen at 375 by 553, which is about what a small phone has left inside its
  browser's bars. Open Bouquet, and scroll down just far enough to press Hint.
- Right answer: both still show. README.md says, with no exception, "On a phone, the target and the
  rod in hand stay in view while the tools scroll."
- What it did: both were off the top of the screen, and at the bundles only a third of each showed.
  They also scroll away at 360 by 560, 320 by 568 and 844 by 390. They stay at 375 by 600, and not at
  375 by 599. A comment in the styles excepts a phone on its side, but not one that's upright.

### For the owner to decide

- **A finger can hardly tilt the paperweight,** though the page says "Drag it to turn and tilt it." A
  straight drag of 150 pixels up or down only nudges it, and then scrolls the page instead.
- **In a high-contrast theme, the pots lose their colors.** With forced colors, the free bench's other
  starting colors are seven empty circles with no names. The dips and fresh rods show only their names.
- **A paperweight that's held still isn't drawn again when the window grows.** Going from 400 by 500
  to 1600 by 1100 stretched its 451 pixels over 970.

### What else I tried

- About 6,000 random presses in the built site, with reloads, against a model of README.md's rules that
  I wrote for this. They covered the book's flowers, the free bench, hints, 180 copies, and a tray of
  up to 116 rods. The rod in hand, the count, the scores, the names and the seats all agreed.
- A tab that comes back by the Back button, and one that was frozen, after another tab matched a
  flower. Each showed the new score, and a match in the first kept the other tab's work.
- Double clicks and taps, at full speed, on the book's flowers, "See it in the paperweight", "Make it
  again", and the winning move with motion reduced. None made a second move.
- Where the focus goes after each kind of press at the bench, and Enter held on a pot. Ctrl+Z with
  Shift, with Caps Lock, and on Russian and German keyboards.
- The saved picture, Queen Anne's lace fully zoomed on a phone, and the bench at 768 by 1024 and on
  each side of 900 by 600.
