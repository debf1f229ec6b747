# Reviews

## 2027-01-08, at 9ee2a66

Places are (across, down) in mm. Each case starts with nothing saved, and was played by mouse in
Chromium, at 1280 by 860.

### Bugs, worst first

**1. Drawing the same line twice is charged twice, if another has crossed it at a narrow angle.**

- Input: Fruit 52. Press "Trace every border". Draw (0, 86) to (480, 422), and then (0, 111) to
  (480, 392), which makes 6,444 mm and 38 panes. Draw (0, 86) to (480, 422) again.
- Right: still 6,444 mm and 38 panes. The line is there already, and SPEC.md charges a shared strip
  once. A line that only crosses it should leave it where it is.
- Seen: the second line pulls the first 4 mm off its course at (170, 210), and leaves a staircase of
  1 mm strips from there to (197, 223). The third drag then makes 6,501 mm and 39 panes, and the new
  pane fails with "room for only 4 mm".
- It's rare, and README.md lists it under "What can still go wrong". But that speaks of eight lines,
  and two are enough.

**2. The apprentice traces a border 4 mm short, and then gives up on a mixed pane.**

- Input: Boats 86. Press "Trace every border", and draw (259, 316) to (162, 461). Lift by a click at
  (224, 413). Press "Have the apprentice mend one" 13 times.
- Right: it lays the whole of the lifted border again. README.md says that it will take a step if you
  ask, and that it traces in the same way as Trace. One click of Trace at (300, 422) parts the colors.
- Seen: it lays all but (191, 417) to (195, 418), and stops at 5,823 mm with "Cobalt: 5,462 mm² stray"
  and a slit. It says "The apprentice is stumped. Try lifting some lead near the marks", when what's
  wrong is that lead is missing.
- After 15 random gestures, it gave up with a pane still mixed in 19 of 500 windows.

### For the owner to decide

README.md names the first three.

- **Should damaged saved work be announced?** With the last five characters cut off "portfolio", the
  bench opens bare and "Your best" is gone, with no message. That one text has every pattern's lead and
  score. The old text is kept as "portfolio.unread", but the page has no way to get it back. "Open my
  best" is still offered.
- **Should a piece that fits no checked size get a sheet?** With only Small checked, the apprentice's
  Birds 1 still orders two half sheets, which that shop doesn't sell. They're clearly marked.
- **May Trace leave tiny panes when it tidies rough lead?** With each joint of the borders up to 2 mm
  off each way, tracing them one by one added a tiny pane in 43 of 150 patterns. README.md says about
  5%, from a different search. The glazier does report them.
- **Should Clear ask first?** Clear, turn the page and come back, and Undo is disabled. Lead that was
  never lit is then gone for good.

### Tried, and found right

- **Papers.** 157 lit windows, made by random drags and the apprentice, were read back from the page
  and compared with separate geometry: the bill, areas, numbers, colors, notches, necks and blanks. So
  were their sheets, on all seven choices of sizes: the size bought, straight cuts, no flips, the
  totals and the warning. Nine windows were printed on three choices each, and no sheet was split.
- **Limits.** Seams of 5 and 6 mm, notches of 25 and 26, necks of 14 and 15, a seam from corner to
  corner, an island in an island, and one that touches the frame.
- **Random play.** About 10,000 runs of up to 15 gestures, through the rules and not the page, gave no
  panic. In 2,800 of them the apprentice took over, and never went round in circles. In the rest, a
  second "Trace every border" changed nothing.
- **Saving.** A reload within moments of handing in, full storage, a damaged choice of sizes, and going
  back to a page that another tab had changed. A failed save is announced, and the old best window stays.
- **Controls.** Keys and Back with the papers open, drawing by keyboard, taps, a second finger, a
  canceled drag, a phone both ways up, and odd addresses.
- **Size.** With 70 random lines on Birds 1, which made 692 panes, a drag, a trace or a reload took
  about a second at most.

Not tried: another browser, a real printer, or stray color that falls between two stripes of hatching.
