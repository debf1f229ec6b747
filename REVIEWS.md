# Reviews

## 2027-01-08, at 9ee2a66

Places are (across, down) in mm. Each case starts with nothing saved, and was played by mouse in
Chromium, at 1280 by 860.

### Bugs, worst first

**1. Drawing the same line twice is charged twice, if another has crossed it at a narrow angle.**

- Input: Fruit 52. Press "Trace every border". Draw (0, 86) to (480, 422), and then (0, 111) to
  (480, 392), which makes 6,444 mm and 38 panes. Draw (0, 86) to (480, 422) again.
- Right: still 6,444 mm and 38 panes. The line is there already, and SPEC.md charges a shared strip
  once. A line that only crosses it should leave it where it is.
- Seen: the second line pulls the first 4 mm off its course at (170, 210), and leaves a staircase of
  1 mm strips from there to (197, 223). The third drag then makes 6,501 mm and 39 panes, and the new
  pane fails with "room for only 4 mm".
- It's rare, and README.md lists it under "What can still go wrong". But that speaks of eight lines,
  and two are enough.

**2. The apprentice traces a border 4 mm short, and then gives up on a mixed pane.**

- Input: Boats 86. Press "Trace every border", and draw (259, 316) to (162, 461). Lift by a click at
  (224, 413). Press "Have the apprentice mend one" 13 times.
- Right: it lays the whole of the lifted border again. README.md says that it will take a step if you
  ask, and that it traces in the same way as Trace. One click of Trace at (300, 422) parts the colors.
- Seen: it lays all but (191, 417) to (195, 418), and stops at 5,823 mm with "Cobalt: 5,462 mm² stray"
  and a slit. It says "The apprentice is stumped. Try lifting some lead near the marks", when what's
  wrong is that lead is missing.
- After 15 random gestures, it gave up with a pane still mixed in 19 of 500 windows.

### For the owner to decide

README.md names the first three.

- **Should damaged saved work be announced?** With the last five characters cut off "portfolio", the
  bench opens bare and "Your best" is gone, with no message. That one text has every pattern's lead and
  score. The old text is kept as "portfolio.unread", but the page has no way to get it back. "Open my
  best" is still offered.
- **Should a piece that fits no checked size get a sheet?** With only Small checked, the apprentice's
  Birds 1 still orders two half sheets, which that shop doesn't sell. They're clearly marked.
- **May Trace leave tiny panes when it tidies rough lead?** With each joint of the borders up to 2 mm
  off each way, tracing them one by one added a tiny pane in 43 of 150 patterns. README.md says about
  5%, from a different search. The glazier does report them.
- **Should Clear ask first?** Clear, turn the page and come back, and Undo is disabled. Lead that was
  never lit is then gone for good.

### Tried, and found right

- **Papers.** 157 lit windows, made by random drags and the apprentice, were read back from the page
  and compared with separate geometry: the bill, areas, numbers, colors, notches, necks and blanks. So
  were their sheets, on all seven choices of sizes: the size bought, straight cuts, no flips, the
  totals and the warning. Nine windows were printed on three choices each, and no sheet was split.
- **Limits.** Seams of 5 and 6 mm, notches of 25 and 26, necks of 14 and 15, a seam from corner to
  corner, an island in an island, and one that touches the frame.
- **Random play.** About 10,000 runs of up to 15 gestures, through the rules and not the page, gave no
  panic. In 2,800 of them the apprentice took over, and never went round in circles. In the rest, a
  second "Trace every border" changed nothing.
- **Saving.** A reload within moments of handing in, full storage, a damaged choice of sizes, and going
  back to a page that another tab had changed. A failed save is announced, and the old best window stays.
- **Controls.** Keys and Back with the papers open, drawing by keyboard, taps, a second finger, a
  canceled drag, a phone both ways up, and odd addresses.
- **Size.** With 70 random lines on Birds 1, which made 692 panes, a drag, a trace or a reload took
  about a second at most.

Not tried: another browser, a real printer, or stray color that falls between two stripes of hatching.

## 2027-01-08, at 9363ae1

A second look at the same code, in the places that the review above left. Its bugs and questions still
stand. I found one more bug, which only spoils a picture.

### Bug

**The blue jay at noon has lost a tail feather, and its branch is cut in two.**

- Input: open Birds 19. The others with that title are 7, 31, 43, 55, 67, 79 and 91.
- Right: a bird with two tail feathers, in front of one unbroken branch, as in the other 91 birds.
- Seen: there's one feather. Beside it is a gap of open sky in the branch, from about (273, 365) to
  (330, 358), so the far end hangs in the air. The hill has a dent where the missing feather would end.
  The lit window has the same gap. The glazier judges the picture correctly as it stands.
- Players may have lead, scores and best windows saved for these eight patterns.

### For the owner to decide

README.md names the first two.

- **Should a long slot pass as a shallow notch?** On bare Fruit 1, at 2560 by 1440, drag from each of
  these to the next: (130, 600), (130, 560), (150, 560), (150, 585), (360, 585), (360, 576), (160, 576),
  (160, 561), (360, 561), (380, 560), (380, 600). That pane turns to glass, with a slot 9 mm wide that
  runs 210 mm into it and turns a corner. Nobody could cut it, and SPEC.md cracks "a deep inward notch".
- **May a mixed pane show no stray color?** On Boats 1, take lead from (187, 0) by (124, 77) and
  (136, 87) to (207, 0). That pane fails with "207 mm² stray, 164 allowed" and has its tag, but it looks
  all one color and has no hatching. SPEC.md says that it shows the color that failed. I put this lead
  straight into storage, since Draw snaps to the border there, so it should be rare in play.
- **Should picking a flaw on a phone bring the window into view?** "How to play" says to click a line
  of the list to see its pane. On traced Boats 7 at 390 by 750, the window is wholly off the screen by
  the time that the first line is on it.

### Tried, and found right

- **Every pattern, in Chromium.** I looked over all 297 pictures as thumbnails. On each, the
  apprentice's score came within about 4 seconds, and its button alone led from a bare pattern to a
  lit window.
- **Three stars** can still be earned on all 297. README.md says that this search hadn't been repeated.
  Mine bent and lifted the apprentice's lead through the rules, and not the page.
- **Colors.** 120 windows were spoiled by eight mouse gestures each, and read back. Their 3,055 panes,
  251 of them mixed, matched separate geometry for stray area and allowance. So did the bill, and the
  areas added up to the window's.
- **Where lead goes,** through the rules. In 3,000 runs of six bends, lines and traces, lead never ended
  up over 4.5 mm from where it was put. Drawing two lines before tracing left no loose end in 3,000
  runs. Lifting a border of the apprentice's window and tracing it back to the same place left no slit,
  tiny pane or mixed pane, on any pattern.
- **Saving.** With all 297 windows saved, which is 2.6 MB, a load or a drag took under a second. With
  site data blocked, the page plays on, and says that it couldn't save. "Open my best" undoes and redoes.
- **Controls.** Drawing by a chain of clicks, letting go outside the frame, handing in halfway through a
  bend, bending and lifting by keyboard, keys after Clear and with the help open, and forced colors.

Two tabs that a script made save in the same millisecond, on different patterns, lost one of the two
changes in all 15 tries. One player can't do that, so I don't count it.

Not tried: another browser, a real printer, or a screen reader.
