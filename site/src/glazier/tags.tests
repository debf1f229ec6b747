import ../designs/catalog { Pattern }
import ../leadwork/pegging { laid_whole, leading_of }
import ../testing/samples { leaded, line, scattered }
import ../window/grid { Point }
import ../window/leading { Leading }
import ./findings { findings_of }
import ./inspection { inspect }

// On a phone, where it's largest, a tag is 57.5 by 20 mm with round ends. This is how far the place
// is outside that.
fn gap_to(tag: Vec, place: Vec) -> F64 {
  max((tag.x - place.x).abs() - 18.75, 0.0).hypot(tag.y - place.y) - 10.0
}

// Places on the mark that's drawn for a fault.
fn places_on(fault: Fault) -> List<Vec> {
  match fault {
    :flawed(_, :mixed(coloring)) => coloring.strays.map(scrap => center_of(scrap.corners))
    :flawed(_, :notch(notch)) => [Vec.of(notch.tip)]
    :flawed(_, :hole(ring)) => ring.map(Vec.of)
    :flawed(_, :slit(sides)) => sides.flat_map(side => along(side.from, side.to))
    :flawed(_, :neck(neck)) => [neck.from, neck.to]
    :flawed(_, :cramped(room)) => [room.center]
    :folds(seam) => along(seam.fold.from, seam.fold.to)
  }
}

fn along(from: Point, to: Point) -> List<Vec> {
  List.filled_by(9, i => Vec.of(from).toward(Vec.of(to), F64(i) / 8.0))
}

fn expect_clear_marks(pattern: Pattern, scribble: Leading) {
  design = pattern.design()
  findings = findings_of(inspect(laid_whole(scribble.strips, design.borders), design.picture))
  tags = tag_places(findings)
  for i, finding in findings {
    // Both of a neck's jaws have to show, and some part of any other mark.
    places = places_on(finding.fault)
    showing = places.count(place => tags.all(tag => gap_to(tag, place) >= 3.0))
    expect showing >= if finding.rule == :neck { 2 } else { 1 }

    // Its tag is close by, with its middle in the window.
    expect places.any(place => gap_to(tags[i], place) <= 45.0)
    expect 0.0 <= tags[i].x <= 480.0 and 0.0 <= tags[i].y <= 600.0

    // It covers no other tag, unless a scribble has crowded more of them together than will fit.
    is_crowded = tags.count(other => other.distance(tags[i]) < 100.0) >= 4
    if is_crowded and not scribble.strips.is_empty() { continue }
    for other in tags[..i] {
      expect max((tags[i].x - other.x).abs() - 37.5, 0.0).hypot(tags[i].y - other.y) >= 20.0
    }
  }
}

test "on any traced pattern, with or without more lines, each mark shows beside its tag" (
  pattern: Pattern,
  seed: Int,
) {
  set_time_limit(3m)
  expect_clear_marks(pattern, Leading())
  expect_clear_marks(pattern, leaded([scattered(seed, 4, 480)]))
}

test "where tags are too crowded to keep apart, they still keep off the marks" {
  expect_clear_marks(Pattern { subject: :boats, number: 45 }, leaded([scattered(31681, 4, 480)]))
}

test "a tag doesn't hide a small island, a stub or a seam across a corner" {
  small = each(
    line([(400, 200), (410, 200), (405, 206), (400, 200)]),
    line([(200, 0), (200, 8)]),
    line([(0, 12), (12, 0)]),
  )

  expect_clear_marks(Pattern { subject: :birds, number: 1 }, leading_of(small))
}
