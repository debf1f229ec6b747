# Leading the Window

A stained glass puzzle. The page generates a design of birds, fruit or boats, and you divide it with
lead so that every pane is one color, can be cut, and leaves the window stiff. The glazier cracks bad
panes and folds the window along a straight seam. A sound window is lit from behind, and scored by
the lead that it took.

It's HTML and SVG, written in Stet. Stet's pages are experimental, and this one has only been tried
in Chromium.

    stet run --watch    # serves the page, and needs Node 22.15 or later
    stet test           # the tests of the pointer need Chromium too
    stet test --scripts # also prints the papers, and measures them
    stet prove
    stet release        # writes the site to site/dist

## Playing

**Trace** the borders between colors, **Draw** straight lines across the panes that can't be cut yet,
**Bend** a kink into a seam, and **Lift** lead that you can do without. A pane turns from paper to
glass when it passes. Then hand the window to the glazier. A mouse, a finger or the keyboard will do.

An apprentice leads the same pattern, and will take a step for you if you ask. Any sound window earns
a star, less lead than the apprentice's earns two, and 2% less earns three. There are 99 patterns of
each subject, each with its own address. The browser keeps your lead and your best score for each.

It also keeps your best window: the sound one with the least lead that you've handed in, or on a tie,
the later. **Open my best** puts that back on the bench, as one step that Undo takes back. A best score
from before windows were kept still stands, and doesn't stop a dearer window from being kept.

**If a picture has been mended** since you worked on it, as the blue jay's at noon has, your lead opens as it
was and is judged against the new picture. Your best score stands. A best window that the glazier would now
reject still opens, and gives way to the next sound one that you hand in, even a dearer one.

**Saved work that can't be read costs only itself:** one pattern's lead, one score or one best window.
The page names it when it opens, and the warning stays until you dismiss it. In detail:

- The lead and the scores are saved as one text. If that's no longer JSON, it can't be read at all, so
  every pattern opens bare and the page says so. Best windows are kept apart, and still open.
- A score below zero, a name that's no pattern's and a name that comes twice are damage too. A number
  that has changed to another possible one can't be noticed.
- At your next change, the damaged text is put aside as "portfolio.unread", and the warning doesn't come
  again. A best window that can't be read is named until its pattern has another. If the browser won't
  open their database, the page says that too, once you have a score.
- If the page was open when the damage was done, it warns you then, and keeps what it had already read.

## The rules

The window is 480 by 600 mm, and everything is measured to the nearest mm or mm².

| Rule | Limit |
|-|-|
| One color | Other colors may take up 400 mm² of a pane, and no more than 10% of it |
| No deep notch | 25 mm below a ruler laid across it. A hole or a slit always fails |
| No thin neck | 15 mm across, where there's at least 60 mm of edge each way round |
| No straight seam | Lead from one side of the frame to another has to wander more than 5 mm. So does lead between two joints that are within 20 mm of opposite sides |
| No tiny pane | Room for a circle 8 mm across |

The brief is silent on some things, and these are the page's answers.

- A seam across a corner folds too, if it reaches the frame at both ends.
- A joint is where two strips meet, or where one meets the frame. A loose end isn't one, but it makes a slit.
- Seams that share their lead are listed as one, unless they part for over 40 mm, not counting strips
  that are within 20 mm of the frame.
- Lead that has the same pane on both sides is a slit, and an island makes a hole. Both count as notches.
- A notch that runs in under the rim, past the end of its mouth, is measured from that end.
- Depth is measured from the ruler. So a slot that's 200 mm long passes if it runs along under the
  ruler, within 25 mm of it.
- A neck is measured along any straight line through the glass, at whatever slant. So a long sliver,
  or a long point sharper than about 28°, is a neck. A pane shows only its narrowest.
- Notches, necks and room are measured on a pane's rim, as if its holes and slits were glass.
- The glazier doesn't cut a mixed pane, so that doesn't crack, whatever else is wrong with it.
- A border of 10 mm or less is hard to see between two forks. So Trace lays it along with the border
  next to it, once there's lead within 3 mm of both of its ends.
- Stray color is crosshatched. Where it meets lead or the frame, pale ticks go on top, about 7 mm apart and at
  least one to each stretch, however thin or short it is. They leave the lead's edges unbroken.
- The frame is free, and painted details such as eyes need no lead.

### Tracing over lead

Trace puts lead on the border itself, and takes up any lead that ran along it. Tracing the same thing
again changes nothing. The apprentice traces in the same way, and doesn't give up while a click of Trace,
or tracing every border, would leave fewer mixed panes.

**Lead runs along a border if it's within 3 mm from one joint to the next.** A strip that goes farther
off moves only where it's beside the border for at least 20 mm, and slants from it by no more than 1
in 20. Anything shorter or steeper is crossing the border or leaving it, and stays. In detail:

- Beside a border that has its own lead already, only such long, parallel stretches move.
- Lead that's within 3 mm of two borders belongs to the nearer one that has no lead yet.
- A line that met the moved lead is cut back to the border, or tied across to it. Its end moves
  instead if it's under 2 mm off, or on the frame.
- Where lead stands in for a border that isn't being traced, it stays, and the traced one ends on it.
- Joints are on the grid, so a line that meets a border may pull its lead a millimeter aside. If new
  joints keep nudging the lead for 12 rounds, Trace leaves it as it was.

### Going over lead

A stretch of a drawn line adds nothing if lead already runs along it and stays within 3 mm
of it. Only the rest is laid and charged. A line that crosses lead, ends on it or branches off it is
laid whole.

**Going over ends at a corner, and branching has none.** A shared stretch lasts until the line or the
lead ends or turns a corner, or the two cross again. If they drift more than 3 mm apart with no such
place, that's a branch, and it's charged from where they began to part. In detail:

- A joint that's within 1 mm of straight is no corner, and parting more steeply than 1 in 10 is a branch.
- Being beside lead for under 20 mm is only passing it, unless the line or the lead ends there.
- The rest begins on the old lead. If it's 60 mm or longer, it's back on your line after 30. If
  it's shorter, it isn't laid where old lead already joins its ends and stays within 3 mm of it.
- An end that's on other lead, just beside what you went over, is tied across if the two don't meet.
  The tie is left out if it would be a slit by itself, or close off a pane that the lead would hide.
- A join may move to a joint within 3 mm, if that's neater, and a stub of up to 3 mm that it leaves is
  cut off. Ties and stubs stay where a border is still to be traced, since it may need them.
- A line that its joints would drag over 3 mm off is pegged to its course with a few more.
- Where lead stands in for a border, a line that's drawn to a fork of that border ends on the lead.
- Bend puts lead just where you drag it, unless lead within 3 mm already joins the same two joints.
- A saved window opens with the lead that it had.

**A line that crosses old lead leaves it within 3 mm of where it was.** If the line's joints would drag it
farther, it's pegged down too. If even that failed, the line wouldn't be laid, but no search has found one
like that. The limit is for each line, so several can add up: two could move the same lead 6 mm, three 9 mm,
and so on. In 15,000 fans of five lines at narrow angles, the first line never moved 3 mm in all.

## Making it in glass

While a window is lit, **Make this window** opens its papers. They're for the lit lead, close if the
light goes out, and save nothing but your choice of sheet sizes. They depend only on that and on the
panes' shapes and colors, so the order that the lead was drawn in makes no difference, and nor does a
joint in the middle of a straight line.

- **The cartoon** is 480 by 600 mm. Lead and frame are black, 2 mm wide and centered, and paint is thin
  and gray. Each pane is one piece. Its number is where it has most room, and shrinks to clear the lines.
  That's about 3 mm type in the smallest pane that passes, so the cartoon can be zoomed.
- **Pieces are numbered** from 1 by their highest points, top first and then left first. Of several
  highest points, the leftmost counts. Pieces that share it go from left to right below it.
- **The cutting list** groups the pieces by the glazier's color for them, and colors go by their lowest
  number. An area is the whole pane's, to the half mm². A blank is the smallest upright rectangle
  round the pane, plus 5 mm on every side. Picking a piece shows it on the cartoon and on its sheet,
  which on a phone are in a card under the list.
- **Sheets** are small (305 by 305 mm), half (305 by 610) or large (610 by 610), and count as one, two
  and four squares. A blank may be given a quarter turn, but is never flipped.
- **Check the sizes that you'd like to buy,** above the sheets. All three are checked at first, and the
  last one can't be unchecked. The sheets, each color's order and both totals follow at once, and a
  picked piece shows on its new sheet. The browser keeps one choice for all the patterns. It never
  changes the cartoon, the cutting list, your lead, your scores or your best windows. If what it kept
  can't be read, all three are checked again.
- **Print** gives the cartoon at true size on nine pages of A4 or US Letter, and then the list and the
  sheets that are on show, without the checkboxes. A page has its own 160 by 200 mm, and 10 mm more on
  each side. Print at 100%, and check the ruler.
- **Download the cartoon** saves an SVG drawing at true size, such as birds-1-cartoon.svg. It has a
  margin of 10 mm, so that the frame's lines are whole.

### How the glass is laid out

**Biggest first: buy the smallest checked sheet that takes the biggest blank that's left, and put in
each corner the biggest that fits.** The bigger blank is the one that needs the larger of the three
sheets, whichever are checked, or else the longer, or else the wider. A blank goes in the top left
corner, whichever way round comes nearer to an edge. One cut takes off the deeper strip that's left,
beside it or below it, and a second frees the blank. The two offcuts are filled in the same way, the
second cut's first.

**A blank that fits no checked size still gets a sheet,** since every piece has to be cut from
something. With only Small checked, that's so for pieces 41 and 43 of the apprentice's Birds 1. It
gets the smallest sheet that takes it, which is filled and counted like any other. The papers name
those pieces and mark their sheets, on the screen and in print.

## What's proved

The rules below are proved for any lead and any picture. They share four gaps, which are only tested.

- **The page.** The proofs cover the code that works out each answer. They don't cover what the page
  draws, prints or downloads, or that it saves and opens the right thing at the right time.
- **Always getting an answer.** A rule holds whenever the code finishes, and no proof says that it will.
- **The limits' numbers.** The proofs use whatever limits the page prints. They don't say that those
  are the numbers in this file.
- **A pane's outline.** Finding its rim and its holes isn't proved. Notches, necks, room and the
  papers' shapes all start from those.

| The lead and the panes | Only tested |
|-|-|
| **The panes cover the window exactly,** with no gap or overlap, however small | |
| **The panes part just where the lead is.** Each is one piece, which stops only at lead or the frame. Lead with the same pane on both sides is a slit. This relies on the checks in the next section | |
| **No two strips overlap or cross without a joint,** and none lies along the frame | That a line isn't laid again just beside old lead |
| **The bill is the sum of the strips,** each counted once. Only the total is rounded to the nearest mm | |
| **New lead joins its two ends, and breaks no old lead.** It may do so along the frame. This is proved for just the step that lays strips and makes their joints. If that can't make the joints, it lays nothing | All the rest of Draw, Bend and Trace: snapping, choosing what to lay or move, and tidying the joins. Also that lead stays near where you put it, and that a crossing leaves it there |

| The glazier | Only tested |
|-|-|
| **Every straight seam is found,** and each one that's reported is real | Which seams are listed as one |
| **Every dip that's over 25 mm below the ruler is a notch,** marked at its deepest corner with its true depth | Finding where the ruler rests |
| **A neck that's reported is under 15 mm,** and its number is the distance between its two marks | That the marks are on a real neck, and that none is missed |
| **A pane that's called tiny has a measure under 8 mm** | That this is its widest circle, and that none is missed |
| **A pane is rejected just when a flaw was found in it.** The report has every flaw and seam, under its own rule, and nothing else. The tag of a notch, a neck or a tiny pane gives its measure | Measuring the colors, and the rest of the wording |
| **A window that's handed in is lit just when it's sound,** which means that the glazier found no flaw and no seam | That the glazier misses nothing, as far as the rows above leave that open |

| Scores and saving | Only tested |
|-|-|
| **A best score only comes from a sound window** of that pattern, and is the lowest such bill. The stars follow the rule under "Playing" | The apprentice's score, which the stars go by |
| **Only a sound window replaces your best window.** It does so just when it's no dearer, or the kept one is no longer sound | Finding the cheapest saved window to compare it with, and removing the old one, even when two tabs save at once |
| **What's saved reads back the same:** your lead and your best window, strip for strip, and your choice of sizes. Saving lead changes no score, and no other pattern's lead | Reading what's left of damaged work, and the warning |

| The papers | Only tested |
|-|-|
| **Every pane is one piece,** with the glazier's color and its exact area. The areas add up to 288,000 mm² | That a piece has its pane's shape, and that the same lead always gives the same papers |
| **Pieces are numbered from 1 by their highest points.** The numbering and the sorting are proved | That the point that's used is the pane's highest, the order of pieces that share it, and where a number is put |
| **Each color is listed once,** with just its own pieces, in order of number | The order of the colors, and their totals |
| **Every piece has exactly one blank, on a sheet of its own color,** and there are no others. A blank is the smallest upright rectangle round the piece, plus 5 mm on every side | That the piece is turned with its blank, and never flipped |
| **Every sheet can be cut.** Its blanks are wholly on it, no two overlap, and it comes apart by straight cuts from edge to edge. None is empty | That the space a blank gets on its sheet is the size in the list |
| **Every sheet is a size that you checked,** and has a blank that no smaller checked size would take. The exception is a blank that fits no checked size, which gets the smallest sheet that takes it | That the biggest blank goes first, and that the warning names the right pieces. That few squares are used is tested on just three windows |
| **Your choice of sizes changes only the layout,** and never the pieces, their numbers or the lead. One size always stays checked, and changing a box leaves the others alone | |

## What's checked as it runs

Every time that the panes are cut, the code checks that each strip is a side of the mesh's triangles,
and that each triangle's neighbors really are next to it. It panics if not.

Every time that a line is drawn or bent, the code checks that its joints have left the old lead within 3 mm
of where it was. It lays nothing if it can't find such joints.

## What's tested

The measures are tried at each limit and just past it. Necks, notches, seams and room each have a slow
model that shares no code with the glazier, and are compared with it on generated shapes and the
apprentice's finished windows, and all but room on traced patterns. The one for necks tries every two
places round the rim, from a third of a mm to 1 mm apart, and the one for room tries a circle every
tenth of a mm. Every color under a scribble is accounted for, and random scribbles are
checked against Euler's formula and the panes' areas.

Page tests draw shapes whose answers were worked out by hand, and read back the bill, the list, the
marks and the cracks. On traced patterns they measure each notch's and neck's mark against its tag.
They also try interrupted gestures, two tabs, reloading, a phone's width, and saving both windows of
all 297 patterns. After each of their events, a lit window has to show the lead that was judged.

Saved work is damaged in ten ways, before the page opens and while it's open, and the tests read back the
warning, each pattern's lead and score, and what was put aside. They also try full storage and two tabs.

On generated patterns and scribbles, every mark has to show beside its tag. Tags may overlap each
other only where a scribble has crowded them, and picking one from the list fades the rest. Each flaw
has to crack its own pane, and no other.

Going over lead is tested, and not proved. Generated lines go over any part of a wobbly line for
nothing, join up any pieces of one with no slit or hidden pane, pay in full for a narrow branch or
crossing, and leave unbroken lead from end to end. On traced patterns, lines are dragged with a mouse's
reach and a finger's, and then dragged again, gone over in part and carried on. `stet test` does that
on 12 patterns, and `slow/going-over.sh` on all of them. After each line of a narrow fan or a scribble, a slow
model looks for all the older lead within 3 mm of where it was. `stet test` draws fans on 6 patterns, and
`slow/crossing.sh` on all of them.

Tracing over lead is tested too. Wobbly lead has to end up on the border, with each line that met it
still joined. Real patterns are traced after a bend, and also over scribbles, over borders that were drawn
roughly, and round one whose lead has shifted. Tracing over those again has to change nothing.
`slow/retracing.sh` tries the rough and the shifted lead on every pattern.

Tracing just the borders that show, in any order, has to give each color its own pane. `stet test`
tries that on 12 patterns, and `slow/tracing.sh` on all of them.

In all 297 pictures, no shape may be seen against its own color, but for a crest on its head.

The apprentice finds a sound leading for all 297 patterns. `stet test` tries 23 of them, and
`slow/every-pattern.sh` tries them all. A review's search reached three stars on every one, but that was before
the eight jays at noon were mended, and no test keeps it true.

It also takes over traced patterns that twelve random gestures have spoiled. It has to come to a stop, with
no mixed pane left that Trace would mend. `stet test` tries 9 patterns, and `slow/mending.sh` all of them.

The papers have a slow model that looks for its own cuts, and is tried on generated blanks and windows,
with all seven choices of sheet sizes. For the apprentice's windows, every number has to clear the black
lines, and the papers have to be the same when the lead is shuffled and given more joints. `stet test`
tries 6 patterns, and `slow/papers.sh` all of them. Page tests read back the list, measure each number's
box, and match each drawn blank to its row. They change the sizes by mouse, finger and keyboard, from two
tabs, and with a piece picked, and read back the sheets, the totals and what's saved.

Four scripts in test/ drive Chromium themselves, for what a page test can't do. One prints
Birds 1 to A4 and US Letter and measures the PDFs, prints it on other sizes of sheet, and opens the
download and measures that. The second reads the screen along a line of lead that has stray color on both
sides. The third hides slivers of stray color under lead at every slant, and looks for a mark within 8 mm of
each. The fourth shuts the page out of the browser's database. No real printer has been tried.

### What can still go wrong

Searches that go wider than the tests found these.

- A drag that's made again can snap to a crossing that the first one made, and so be a slightly
  different line. That cost lead once in about 29,000 tries.
- Later lines can change which stretches of an earlier one count as going over other lead, though they
  move it by only a millimeter. Drawing it again then changes the lead. On traced patterns that happened in 4 of
  60,000 tries with two lines at a narrow angle, and in 36 of 75,000 with five.
- Lead that Trace leaves, because it crosses a border or goes over 3 mm off, can close off a tiny pane
  or stick out past the border. A tiny pane can be mixed, since joints are rounded to the grid.
- A border's new joints can nudge a line that runs 4 or 5 mm from it into reach, and Trace then moves
  that stretch too. That happened to 5 of about 7,400 scribbles.
- Trace may leave a tiny pane when it tidies rough lead, and the glazier reports it. With each joint up to
  2 mm off each way, tracing the borders one by one did so in 20 to 30% of windows: 5 of 24 in one trial, and
  43 of 150 in another.
- With lead on nearly all 297 patterns, the browser has no room to put a damaged text aside. The rest
  of it still opens, but it isn't overwritten, so the page says that your changes couldn't be saved.

## The code

| In site/src | What it has |
|-|-|
| window/ | The grid, the lead, what a new line shares with it, how it's moved onto a border, and the mesh of triangles that's cut into panes. cover.stet, parting.stet and unbroken.stet define what's proved of them |
| glazier/ | The limits, the five measures, the report, its tags and ticks, and the ranks. calipers.tests, coins.tests and ruler.tests have the slow models |
| designs/ | The generators of birds, fruit and boats |
| apprentice/ | A greedy solver |
| papers/ | A lit window's numbered pieces, their blanks, the choice of sizes, and the sheets to buy. cutter.tests has the slow model |
| bench/ | Gestures, snapping, saving, the salvage of damaged work, and the page's state. Best windows are kept in the browser's database, apart from the rest |
| views/ | What's drawn |

The page uses Stet's look, icons, dialog, toasts, shortcuts and undo, and the papers use data_table and
zoomable. The cutting list has a table for each color, since a grouped one only draws the rows in view,
and they all have to print. The bench leaves zoomable, which pans on the drags and arrow keys that draw
there, and the report leaves data_table, since it's short lists of buttons with no columns. The page
leaves tabs, since the subjects are links to addresses, and a picked piece has to show on all the papers
at once. It leaves tooltips, since each tool's directions are always on show. The sizes of sheet are plain
checkboxes and not a MultiSelect, since there are only three and they should all be in view.
