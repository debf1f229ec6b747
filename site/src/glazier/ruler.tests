// Slow models of the rules that are judged with a ruler. They share no code with the glazier.
import ../window/grid { Point }
import ../window/leading { Leading }
import ./notches { find_notches }
import ./seams { every_seam, find_seams }

// Tries a ruler on every two corners, and measures each corner between them.
pub fn expect_true_notches(rim: [Point]) {
  var wanted = List<(Point, Point, Int)>()
  twice_round = rim.list() + rim.list()
  for start, from in rim {
    for end in start + 2..start + rim.size {
      (to, between) = (twice_round[end], twice_round[start + 1..end])
      if between.any(it => aside(it, from, to) <= 0) or rim.any(it => aside(it, from, to) < 0) {
        continue
      }

      depth = between.map(it => rounded_distance(it, from, to)).max() else panic("no corners")
      if depth > 25 { wanted.push((from, to, depth)) }
    }
  }

  notches = find_notches(rim)
  expect notches.map(it => (it.mouth.from, it.mouth.to, it.depth)) == wanted

  // The line that's drawn goes from the ruler to the rim, and is as long as its tag says.
  for notch in notches {
    foot = notch.foot()
    [depth, before, after] = [notch.tip, notch.mouth.from, notch.mouth.to].map(
      it => (F64(it.x) - foot.x).hypot(F64(it.y) - foot.y)
    ) else panic("three lengths")
    expect rim.has(notch.tip) and depth.round() == F64(notch.depth)
    expect (before + after).is_near(length(notch.mouth.from, notch.mouth.to), 1e-9)
  }
}

// Lays a ruler between every two joints that are at the frame or near it, and floods the lead along
// it.
pub fn expect_true_seams(leading: Leading) {
  steps = leading.strips.flat_map(it => [(it.from, it.to), (it.to, it.from)])
  ends = Set.of(steps
    .map(step => step.0)
    .filter(end => { is_on_frame(end) or steps.count(step => step.0 == end) > 1 }))

  var wanted = Set<(Point, Point)>()
  for from in ends {
    for to in ends {
      is_same_side =
        (from.x == to.x and from.x % 480 == 0) or (from.y == to.y and from.y % 600 == 0)
      is_whole = is_on_frame(from) and is_on_frame(to) and not is_same_side
      is_hooked = [(from, to), (to, from)].any(((a, b)) => {
        (a.x <= 20 and 480 - b.x <= 20) or (a.y <= 20 and 600 - b.y <= 20)
      })

      if not (is_whole or is_hooked) or (from.x, from.y) > (to.x, to.y) { continue }
      straight = steps.filter(step => rounded_distance(step.1, from, to) <= 5)
      var reached = Set.of([from]), size = 0
      while reached.size > size {
        size = reached.size
        reached.extend(straight.filter(step => reached.has(step.0)).map(step => step.1))
      }

      if reached.has(to) { wanted.add((from, to)) }
    }
  }

  seams = every_seam(leading)
  expect Set.of(seams.map(it => (it.fold.from, it.fold.to))) == wanted and seams.size == wanted.size
  expect find_seams(leading).is_empty() == wanted.is_empty()
}

fn is_on_frame(point: Point) -> Bool { point.x % 480 == 0 or point.y % 600 == 0 }

fn aside(point: Point, from: Point, to: Point) -> Int {
  (from.x - point.x) * (to.y - point.y) - (from.y - point.y) * (to.x - point.x)
}

fn length(a: Point, b: Point) -> F64 { F64(a.x - b.x).hypot(F64(a.y - b.y)) }

// The triangle's height, unless it leans out past an end of its base.
fn rounded_distance(point: Point, from: Point, to: Point) -> Int {
  (a, b, base) = (length(point, from), length(point, to), length(from, to))
  leans_out = (a * a - b * b).abs() > base * base
  distance = if leans_out { min(a, b) } else { F64(aside(point, from, to).abs()) / base }
  distance.round().to_int_clamped()
}
