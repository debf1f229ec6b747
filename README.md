# Leading the Window

This is a puzzle for people who love stained glass. The page generates a picture of birds, fruit or boats,
and you divide it with lead so that every pane is one color, can be cut, and leaves the window stiff. A
glazier cracks bad panes, and folds the window along any straight seam. A window with no such fault is
*sound*. It's lit from behind and scored by the lead that it took, and you can print the papers to make it.

## Run it

The page is HTML and SVG, written in Stet. Stet's pages are experimental, and this one has only been tried
in Chromium. It needs Node 22.15 or later, and the tests need Chromium too.

    stet run --watch     # serves the page, and prints its address
    stet test --scripts  # runs the tests, and the scripts in test/
    stet prove           # proves the claims
    stet release         # writes the site to site/dist

## Lead a first window

There are four tools, which work by mouse, finger or keyboard. **Trace** lays lead on the *borders* between
colors, and **Draw** lays a straight line. **Bend** drags lead to a new place, and **Lift** takes it up. A
pane turns from paper to glass when it passes. The page opens on Birds 1, so try this.

1. Press **Trace every border**. "Lead used", which is your *bill*, comes to 5,534 mm.
2. Press **Have the apprentice mend one** until it's disabled. The window is now sound, and takes 6,481 mm.
3. Choose **Bend**, and find the tip of the upright leaf to the right of the bird. It's 410 mm across and
   276 mm down, in a window of 480 by 600 mm. Drag it 6 mm straight down, so that the bill reads 6,459 mm.
4. Press **Hand it to the glazier**. The window is lit, and has two stars for "Journeyman's work".

Any sound window earns a star, less lead than the apprentice's earns two, and 2% less earns three. There
are 99 patterns of each subject, and each has its own address. For each one, the browser keeps your lead,
your best score and your best window.

## The glazier's limits

Everything is measured to the nearest mm or mm². A *strip* is one straight piece of lead, and a *joint* is
where two strips meet, or where one meets the frame. A strip that two panes share is charged once. The
frame is free, and painted details such as eyes need no lead.

| Rule | Limit |
|-|-|
| One color | Other colors, which are called *stray*, may take up 400 mm² of a pane, and no more than 10% of it. A pane with more is *mixed*. |
| No deep notch | A pane's edge may dip 25 mm below a ruler that's laid across it. An island of lead makes a *hole*, and lead with the same pane on both sides is a *slit*. Both always fail as notches. |
| No thin neck | Glass has to be 15 mm across, wherever there's at least 60 mm of edge each way round. |
| No straight seam | Lead from one side of the frame to another, even across a corner, has to wander more than 5 mm. So does lead between two joints that are within 20 mm of opposite sides. |
| No tiny pane | A pane needs room for a circle 8 mm across. |

## Get the papers

While a window is lit, **Make this window** opens its three papers. The *cartoon* is a drawing at true size,
on which each pane is one numbered piece. The *cutting list* gives each piece's color, its area and its
*blank*, which is the rectangle of glass to cut it from. *Glass to buy* lays those blanks out on sheets, in
the sizes that you check. Pick a piece in the list to see it on the cartoon and on its sheet.

**Print** gives the cartoon on nine pages of A4 or US Letter, and then the list and the sheets. Print at
100%, and check the ruler. **Download the cartoon** saves an SVG drawing, such as birds-1-cartoon.svg.

## What's proved

The rules in the left columns below are proved for any lead and any picture. They share four gaps, which are only tested.

- **The page.** The proofs cover the code that works out each answer. They don't cover what the page
  draws, prints or downloads, or that it saves and opens the right thing at the right time.
- **Always getting an answer.** A rule holds whenever the code finishes, and no proof says that it will.
- **The limits' numbers.** The proofs use whatever limits the page prints. They don't say that those
  are the numbers in this file.
- **A pane's outline.** Finding its rim and its holes isn't proved. Notches, necks, room and the
  papers' shapes all start from those.

| The lead and the panes | Only tested |
|-|-|
| **The panes cover the window exactly,** with no gap or overlap, however small | |
| **The panes part just where the lead is.** Each is one piece, which stops only at lead or the frame. Lead with the same pane on both sides is a slit. This relies on the checks in the next section | |
| **No two strips overlap or cross without a joint,** and none lies along the frame | That a line isn't laid again just beside old lead |
| **The bill is the sum of the strips,** each counted once. Only the total is rounded to the nearest mm | |
| **New lead joins its two ends, and breaks no old lead.** It may do so along the frame. This is proved for just the step that lays strips and makes their joints. If that can't make the joints, it lays nothing | All the rest of Draw, Bend and Trace: snapping, choosing what to lay or move, and tidying the joins. Also that lead stays near where you put it, and that a crossing leaves it there |

| The glazier | Only tested |
|-|-|
| **Every straight seam is found,** and each one that's reported is real | Which seams are listed as one |
| **Every dip that's over 25 mm below the ruler is a notch,** marked at its deepest corner with its true depth | Finding where the ruler rests |
| **A neck that's reported is under 15 mm,** and its number is the distance between its two marks | That the marks are on a real neck, and that none is missed |
| **A pane that's called tiny has a measure under 8 mm** | That this is its widest circle, and that none is missed |
| **A pane is rejected just when a flaw was found in it.** The report has every flaw and seam, under its own rule, and nothing else. The tag of a notch, a neck or a tiny pane gives its measure | Measuring the colors, and the rest of the wording |
| **A window that's handed in is lit just when it's sound,** which means that the glazier found no flaw and no seam | That the glazier misses nothing, as far as the rows above leave that open |

| Scores and saving | Only tested |
|-|-|
| **A best score only comes from a sound window** of that pattern, and is the lowest such bill. The stars follow the rule under "Lead a first window" | The apprentice's score, which the stars go by |
| **Only a sound window replaces your best window.** It does so just when it's no dearer, or the kept one is no longer sound | Finding the cheapest saved window to compare it with, and removing the old one, even when two tabs save at once |
| **What's saved reads back the same:** your lead and your best window, strip for strip, and your choice of sizes. Saving lead changes no score, and no other pattern's lead | Reading what's left of damaged work, and the warning |

| The papers | Only tested |
|-|-|
| **Every pane is one piece,** with the glazier's color and its exact area. The areas add up to 288,000 mm² | That a piece has its pane's shape, and that the same lead always gives the same papers |
| **Pieces are numbered from 1 by their highest points.** The numbering and the sorting are proved | That the point that's used is the pane's highest, the order of pieces that share it, and where a number is put |
| **Each color is listed once,** with just its own pieces, in order of number | The order of the colors, and their totals |
| **Every piece has exactly one blank, on a sheet of its own color,** and there are no others. A blank is the smallest upright rectangle round the piece, plus 5 mm on every side | That the piece is turned with its blank, and never flipped |
| **Every sheet can be cut.** Its blanks are wholly on it, no two overlap, and it comes apart by straight cuts from edge to edge. None is empty | That the space a blank gets on its sheet is the size in the list |
| **Every sheet is a size that you checked,** and has a blank that no smaller checked size would take. The exception is a blank that fits no checked size, which gets the smallest sheet that takes it | That the biggest blank goes first, and that the warning names the right pieces. That few squares are used is tested on just three windows |
| **Your choice of sizes changes only the layout,** and never the pieces, their numbers or the lead. One size always stays checked, and changing a box leaves the others alone | |

Two more things are checked on every call, and aren't proved. Panes are made of triangles, and the code
panics unless each strip is a side of one, and each triangle's neighbors really are next to it. It also
checks that a line that's drawn or bent has left old lead within 3 mm of where it was.

## What's only tested

Tests cover the right columns above, the apprentice, and the fine points below.

- Necks, notches, seams, room, the cutting of sheets and the movement of old lead each have a slow model
  that shares no code with what it checks. They're compared on generated shapes and on real patterns.
- Draw and Trace are tried on wobbly, rough, shifted and scribbled lead.
- The apprentice has to find a sound window for every pattern, and come to a stop on ones that random
  gestures have spoiled. No test says that three stars can be earned on every pattern.
- Page tests play as a person would, and read back the bill, the marks, the papers and what's saved. They
  try two tabs, a phone, interrupted gestures, full storage and damaged work.
- The scripts in test/ drive Chromium to look at pixels, measure printed pages and shut the page out of
  its database. No real printer or screen reader has been tried.

`stet test` tries a sample of the patterns, and `slow/whole-book.sh` runs seven of its checks on all 297.

## The fine points

A *fork* is a joint where three or more lines meet. A *loose end* meets nothing, so it's no joint, and it
makes a slit. A *stub* is a loose end that sticks out by 3 mm or less. A *tie* is a short strip that joins
lead to other lead just beside it. Lead *stands in* for a border if it runs along it without being on it.
Joints are rounded to whole millimeters, so a new one may *nudge* lead a millimeter aside. To *peg* lead is
to hold it in place with more joints.

### Judging

- Notches, necks and room are measured on a pane's outer rim, as if its holes and slits were glass.
- A notch's depth is its distance from the ruler, which ends where the notch's mouth does. So one that runs
  in under the rim is measured from that end, and a slot that's 200 mm long passes if it runs along within
  25 mm of the ruler.
- A neck is measured along any straight line through the glass, at whatever slant. So a long sliver, or a
  long point that's sharper than about 28°, is a neck. A pane shows only its narrowest.
- Seams that share their lead are listed as one, unless they part for over 40 mm, not counting strips that
  are within 20 mm of the frame.
- Each flaw cracks just its own pane. The glazier doesn't cut a mixed pane, so that never cracks.
- Stray color is crosshatched. Where it meets lead or the frame, pale ticks go on top, about 7 mm apart and
  at least one to each stretch, however thin or short that is. They leave the lead's edges unbroken.
- Every mark shows beside its tag. Tags overlap only where they're crowded, and picking one from the list
  fades the rest.
- No shape in a picture is seen against its own color, except for a crest on its head.

### Tracing

Trace puts lead on the border itself, and takes up any lead that ran along it. Tracing the same thing again
changes nothing. The apprentice traces in the same way, and doesn't give up while a click of Trace, or
tracing every border, would leave fewer mixed panes.

- Lead runs along a border if it's within 3 mm from one joint to the next. If a strip goes farther off, or
  the border has its own lead already, the strip moves only where it's beside the border for at least
  20 mm, and slants from it by no more than 1 in 20. Anything shorter or steeper stays.
- Lead that's within 3 mm of two borders belongs to the nearer one that has no lead yet.
- A line that met the moved lead is cut back to the border, or tied to it. Its end moves instead if it's
  under 2 mm off, or on the frame.
- Lead that stands in for another border stays. A traced border, or a line that's drawn to a fork of that
  other border, ends on that lead.
- A border of 10 mm or less is hard to see between two forks. So Trace lays it along with the border next
  to it, once there's lead within 3 mm of both of its ends.
- If new joints keep nudging the lead for 12 rounds, Trace leaves it as it was.

### Going over lead

A stretch of a drawn line adds nothing if lead already runs along it and stays within 3 mm of it. Only the
rest is laid and charged. A line that crosses lead, ends on it or branches off it is laid whole.

- A shared stretch lasts until the line or the lead ends or turns a corner, or the two cross again. A joint
  that's within 1 mm of straight is no corner. Being beside lead for under 20 mm is only passing it, unless
  the line or the lead ends there.
- It's a branch if they drift more than 3 mm apart before any such place, or part more steeply than 1 in 10.
  A branch is charged from where they began to part.
- The rest begins on the old lead. If it's 60 mm or longer, it's back on your line after 30. If it's
  shorter, it isn't laid where old lead already joins its ends and stays within 3 mm of it.
- An end that's on other lead, just beside what you went over, is tied across if the two don't meet. The
  tie is left out if it would be a slit by itself, or close off a pane that the lead would hide.
- A join may move to a joint within 3 mm, if that's neater, and a stub that it leaves is cut off. Ties and
  stubs stay where a border is still to be traced, since it may need them.
- Bend puts lead just where you drag it, unless lead within 3 mm already joins the same two joints.
- If a line's joints would drag either it or old lead over 3 mm off, that lead is pegged. If even pegs
  couldn't hold the old lead, the line wouldn't be laid, but no such line is known. The limit is for each
  line, so two lines could move the same lead 6 mm, three could move it 9 mm, and so on.

### Saving

- A saved window opens with the lead that it had. If its picture has changed since, as the blue jay's at
  noon has, it's judged against the new one.
- Your best window is the sound one with the least lead that you've handed in, or the later of two that are equal.
  **Open my best** puts it back as one step that Undo takes back. If the glazier would now reject it, it
  still opens, and gives way to the next sound one, even if that takes more lead.
- A best score stands even if its picture has changed, or it dates from before windows were kept. It
  doesn't stop a window with more lead from being kept.
- Saved work that can't be read costs only itself, which is one pattern's lead, one score or one best
  window. A score below zero, a name that's no pattern's and a name that comes twice are damage too. The
  page names the loss when it opens, and the warning stays until you dismiss it. If the page was open when
  the damage was done, it warns you then, and keeps what it had already read.
- The lead and the scores are saved as one text. If that's no longer JSON, every pattern opens bare and the
  page says so. At your next change, any damaged text is put aside as "portfolio.unread", and the warning
  doesn't come again.
- Best windows are kept apart from that text, in the browser's database. One that can't be read is named
  until its pattern has another. If the database won't open, the page says so, once you have a score.

### Papers and sheets

- The papers are for the lit lead, and close if the light goes out. They depend only on the panes' shapes
  and colors and on your choice of sizes. So the order that the lead was drawn in makes no difference, and
  nor does a joint in the middle of a straight line.
- On the cartoon, lead and frame are black, 2 mm wide and centered, and paint is thin and gray. A piece's
  number is where it has most room, and shrinks to clear the lines. That's about 3 mm type in the smallest
  pane that passes, so the cartoon can be zoomed.
- A printed page has its own 160 by 200 mm of the cartoon, and the download has all 480 by 600. Each has
  10 mm more on every side. The sheets print as they're shown, without the checkboxes.
- Pieces are numbered from 1 by their highest points, top first and then left first. Of several highest
  points, the leftmost counts. Pieces that share it go from left to right below it.
- The cutting list groups the pieces by the glazier's color for them, and colors go by their lowest number.
  An area is the whole pane's, to the half mm². A blank is the smallest upright rectangle round the pane,
  plus 5 mm on every side. On a phone, a picked piece's cartoon and sheet are in a card under the list.
- Sheets are small (305 by 305 mm), half (305 by 610) or large (610 by 610), and count as one, two and four
  *squares*. All three sizes are checked at first, or if your saved choice can't be read, and the last one
  can't be unchecked. The sheets, each color's order, both totals and a picked piece follow at once.
- That choice is all that the papers save, and it serves every pattern. It never changes the cartoon, the
  cutting list, your lead, your scores or your best windows.
- The page buys the smallest checked sheet that takes the biggest blank that's left, and puts in each
  corner the biggest that fits. The bigger blank is the one that needs the larger of the three sheets,
  whichever are checked, or else the longer, or else the wider.
- A blank goes in the top left corner, with a quarter turn if that brings it nearer to an edge, and is never
  flipped. One cut takes off the deeper strip that's left, beside it or below it, and a second frees the
  blank. The two offcuts are filled in the same way, the second cut's first.
- A blank that fits no checked size gets the smallest sheet that takes it, which is filled and counted like
  any other. The papers name those pieces and mark their sheets, on the screen and in print. With only Small
  checked, that's so for pieces 41 and 43 of the apprentice's Birds 1.

## Known limits

- Drawing a line again can, rarely, change the lead. The drag may snap to a crossing that the first one
  made. Or later lines at narrow angles may have nudged it, and changed which of its stretches go over others.
- Lead that Trace leaves, because it crosses a border or goes over 3 mm off, can close off a tiny pane or
  stick out past the border. A tiny pane can be mixed, since joints are rounded.
- Rarely, a border's new joints nudge a line that's 4 or 5 mm off into reach, and Trace then moves that too.
- Tracing rough lead one border at a time may leave a tiny pane, which the glazier reports. With each joint
  up to 2 mm off each way, that happens in 20 to 30% of windows.
- Clear doesn't ask first, and turning to another pattern empties Undo. Cleared lead is then gone for good,
  unless it's your best window.
- On a phone, picking a flaw from the list doesn't scroll the window into view.
- If two tabs save in the same millisecond, even on different patterns, one of the changes can be lost.
- A saved number that has changed to another possible one can't be noticed, and the page has no way to
  bring back "portfolio.unread".
- If storage is full or blocked, the page plays on, and says that your changes couldn't be saved. That's so
  too if the text is damaged when nearly all 297 patterns have lead. The rest of it still opens, but there's
  no room to put it aside, so it isn't overwritten.

## The code

| In site/src | What it has |
|-|-|
| window/ | The geometry, the proved core of the lead, and the mesh of triangles that's cut into panes |
| leadwork/ | What each tool does to the lead, starting from change.stet. Draw and Trace have a folder each, with what they share beside them |
| glazier/ | The limits, the five measures, the report, its tags and ticks, and the ranks |
| designs/ | The generators of birds, fruit and boats |
| apprentice/ | A greedy solver |
| papers/ | A lit window's numbered templates, their blanks, and the order for the sheets to buy |
| bench/ | Gestures, snapping, undo, and the window that's being worked on |
| saving/ | The portfolio of lead and scores, the best windows, and the salvage of damaged work |
| views/ | What's drawn |
| testing/ | The helpers that tests share. The tests themselves, and the slow models, are beside what they check |

The page uses Stet's look, icons, dialog, toasts, shortcuts and undo, and the papers use data_table and
zoomable. The cutting list has a table for each color, since a grouped one only draws the rows in view,
and they all have to print. The bench leaves zoomable, which pans on the drags and arrow keys that draw
there, and the report leaves data_table, since it's short lists of buttons with no columns. The page
leaves tabs, since the subjects are links to addresses, and a picked piece has to show on all the papers
at once. It leaves tooltips, since each tool's directions are always on show. The sizes of sheet are plain
checkboxes and not a MultiSelect, since there are only three and they should all be in view.
