# Leading the Window

A stained glass puzzle. The page generates a design of birds, fruit or boats, and you divide it with
lead so that every pane is one color, can be cut, and leaves the window stiff. The glazier cracks bad
panes and folds the window along a straight seam. A sound window is lit from behind, and scored by
the lead that it took.

It's HTML and SVG, written in Stet. Stet's pages are experimental, and this one has only been tried
in Chromium.

    stet run --watch    # serves the page, and needs Node 22.15 or later
    stet test           # the tests of the pointer need Chromium too
    stet prove
    stet release        # writes the site to site/dist

## Playing

**Trace** the borders between colors, **Draw** straight lines across the panes that can't be cut yet,
**Bend** a kink into a seam, and **Lift** lead that you can do without. A pane turns from paper to
glass when it passes. Then hand the window to the glazier. A mouse, a finger or the keyboard will do.

An apprentice leads the same pattern, and will take a step for you if you ask. Any sound window earns
a star, less lead than the apprentice's earns two, and 2% less earns three. There are 99 patterns of
each subject, each with its own address. The browser keeps your lead and your best score for each.

## The rules

The window is 480 by 600 mm, and everything is measured to the nearest mm or mm².

| Rule | Limit |
|-|-|
| One color | Other colors may take up 400 mm² of a pane, and no more than 10% of it |
| No deep notch | 25 mm below a ruler laid across it. A hole or a slit always fails |
| No thin neck | 15 mm across, where there's at least 60 mm of edge each way round |
| No straight seam | Lead from one side of the frame to another has to wander more than 5 mm |

The brief is silent on some things, and these are the page's answers.

- A seam across a corner folds too.
- Lead that has the same pane on both sides is a slit, and an island makes a hole. Both count as notches.
- A long sliver, or a long point sharper than about 28°, is a neck. A pane shows only its narrowest.
- The frame is free, and painted details such as eyes need no lead.

### Going over lead

A stretch of a drawn or traced line adds nothing if lead already runs along it and stays within 3 mm
of it. Only the rest is laid and charged. A line that crosses lead, ends on it or branches off it is
laid whole.

**Going over ends at a corner, and branching has none.** A shared stretch lasts until the line or the
lead ends or turns a corner, or the two cross again. If they drift more than 3 mm apart with no such
place, that's a branch, and it's charged from where they began to part. In detail:

- A joint that's within 1 mm of straight is no corner, and parting more steeply than 1 in 10 is a branch.
- Being beside lead for under 20 mm is only passing it, unless the line or the lead ends there.
- The rest begins on the old lead. If it's 60 mm or longer, it's back on your line after 30. If
  it's shorter, it isn't laid where old lead already joins its ends and stays within 3 mm of it.
- An end that's on other lead, just beside what you went over, is tied across if the two don't meet.
  The tie is left out if it would be a slit by itself, or close off a pane that the lead would hide.
- A join may move to a joint within 3 mm, if that's neater, and a stub of up to 3 mm that it leaves is
  cut off. Ties and stubs stay where a border is still to be traced, since it may need them.
- A line that its joints would drag over 2 mm off is pegged to its course with a few more.
- Where lead stands in for a border, the borders that meet it are traced to that lead.
- Bend puts lead just where you drag it, and a saved window opens with the lead that it had.

## What's proved

These hold for any lead and any picture, whenever the code gives an answer. That it always does give
one is only tested.

- **The panes cover the window exactly.** Every place in the window, on the millimeter grid or off it,
  is under one layer of glass, and no place is inside two panes. A pane here is a set of triangles.
  That the panes part just where the lead is, and that the outlines on the screen match them, is only
  tested.
- **No stretch of lead is listed twice.** No two strips overlap or cross, and none lies along the
  frame. The bill adds up that list. The adding, that a line you draw gets into the list, and that it
  isn't laid again just beside old lead, are only tested.
- **A pane is rejected just when a flaw was found in it,** and each notch, neck or mixed color that's
  reported is over its limit. Every flaw has an entry in the glazier's report, which is empty only
  for a sound window. Finding and measuring the flaws and the seams, wording them and drawing the
  marks are only tested.
- Recording a score keeps the lower of it and the pattern's best.

## What's tested

The measures are tried at each limit and just past it. Random scribbles are checked against Euler's
formula and the panes' areas, and going over one again has to cost nothing. Page tests draw shapes
whose answers were worked out by hand, and read back the bill, the list, the marks and the cracks.
They also try interrupted gestures, two tabs, reloading and a phone's width.

Going over lead is tested, and not proved. Generated lines go over any part of a wobbly line for
nothing, join up any pieces of one with no slit or hidden pane, pay in full for a narrow branch or
crossing, and leave unbroken lead from end to end. Real patterns are traced again after a bend, and
over a border that was drawn by hand.

The apprentice finds a sound leading for all 297 patterns. `stet test` tries 11 of them, and
`slow/every-pattern.sh` tries them all. Three stars aren't known to be in reach on every one.

## The code

| In site/src | What it has |
|-|-|
| window/ | The grid, the lead, what a new line shares with it, and the mesh of triangles that's cut into panes. cover.stet defines an exact cover |
| glazier/ | The limits, the four measures, the report and the ranks |
| designs/ | The generators of birds, fruit and boats |
| apprentice/ | A greedy solver |
| bench/ | Gestures, snapping, saving, and the page's state |
| views/ | What's drawn |

The page uses Stet's look, icons, dialog, toasts, shortcuts and undo. It leaves extra/zoomable,
which pans on the drags and arrow keys that draw here. It leaves tabs, since the subjects are links
to addresses, and data_table, since the report is short lists of buttons with no columns. It leaves
tooltips, since each tool's directions are always on show.
