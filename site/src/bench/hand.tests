import ../leadwork/pegging { leading_of }
import ../testing/samples { at, leaded, line }

fn lead() -> Leading { leaded([[(0, 100), (480, 100)], [(200, 100), (200, 0)]]) }
fn borders() -> Leading { leaded([[(0, 400), (480, 400)], [(300, 400), (300, 600)]]) }
fn aim(x: Int, y: Int) -> Aim { Aim { place: Vec(F64(x), F64(y)), reach: 10.0 } }

fn drag(edit hand: Hand, places: [(Int, Int)]) -> Change? {
  hand.press_at(aim(places[0].0, places[0].1), lead(), borders())
  for (x, y) in places { hand.move_to(aim(x, y), lead(), borders()) }
  hand.release(lead(), borders())
}

fn click(edit hand: Hand, x: Int, y: Int) -> Change? { drag(edit hand, [(x, y)]) }

test "a drag draws one line, with both ends snapped" {
  var hand = Hand(:draw)
  expect drag(edit hand, [(50, 104), (90, 200), (50, 395)]) == :draw(line([(50, 100), (50, 400)]))
  expect hand.anchor is none
}

test "clicks draw a line that goes on until it meets lead or the frame" {
  var hand = Hand(:draw)
  expect click(edit hand, 50, 100) is none
  expect click(edit hand, 80, 200) == :draw(line([(50, 100), (80, 200)]))
  expect click(edit hand, 3, 250) == :draw(line([(80, 200), (0, 250)]))
  expect hand.anchor is none
}

test "a second click in the same place gives up" {
  var hand = Hand(each(Tool.draw, Tool.bend))
  expect click(edit hand, 50, 100) is none and hand.anchor == at(50, 100)
  expect click(edit hand, 50, 100) is none and hand.anchor is none
}

test "a drag ignores a stray click before it" {
  var hand = Hand(:draw)
  _ = click(edit hand, 400, 300)
  expect drag(edit hand, [(50, 100), (50, 400)]) == :draw(line([(50, 100), (50, 400)]))
}

test "a gesture that's let go of does nothing" {
  var hand = Hand(each(Tool.all))
  hand.press_at(aim(50, 100), lead(), borders())
  hand.move_to(aim(50, 400), lead(), borders())
  expect hand.change(lead(), borders()) is not none
  hand.let_go()
  expect hand.release(lead(), borders()) is none
}

test "a sweep traces each border that it passes, once" {
  var hand = Hand(:trace)
  expect drag(edit hand, [(20, 403), (200, 398), (304, 500)])
    == :trace(line([(0, 400), (300, 400), (300, 600)]))
}

test "a quick sweep catches a border that it jumps over" {
  var hand = Hand(:trace)
  expect drag(edit hand, [(200, 500), (400, 500)]) == :trace(line([(300, 400), (300, 600)]))
}

test "a border of up to 10 mm is traced with the next, once both of its ends have lead" {
  (length, is_leaded, is_traced) = each((10, true, true), (11, true, false), (10, false, false))
  (near, far) = (line([(0, 400), (100, 400)]), line([(100 + length, 400), (480, 400)]))
  short = line([(100, 400), (100 + length, 400)])
  forks = line([(100, 400), (100, 0)]) + line([(100 + length, 400), (200, 600)])
  (leading, pattern) =
    (leading_of(if is_leaded { far } else { [] }), leading_of(near + short + far + forks))
  var hand = Hand(:trace)
  hand.press_at(aim(50, 400), leading, pattern)
  change = hand.release(leading, pattern) else panic("the click did nothing")
  added = change.applied_to(leading, pattern).minus(leading.strips)
  expect added.strips == if is_traced { near + short } else { near }
}

test "lifting takes the line between two forks" {
  var hand = Hand(:lift)
  expect click(edit hand, 90, 104) == :lift(line([(0, 100), (200, 100)]))
  expect click(edit hand, 90, 400) is none
}

test "bending grips only lead, and can make a small kink" {
  var hand = Hand(:bend)
  expect drag(edit hand, [(90, 102), (90, 107)]) == :bend(at(90, 100), at(90, 107))
  expect drag(edit hand, [(90, 400), (90, 420)]) is none
}
