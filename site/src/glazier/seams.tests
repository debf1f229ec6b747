import ../window/grid { Across, Down }
import ../window/samples { at, leaded, scattered }
import ./ruler { expect_true_seams }

fn folds(lines: [List<(Across, Down)>]) -> Int { find_seams(leaded(lines)).size }

test "a straight seam folds, whether it runs across, down or over a corner" {
  expect folds([[(0, 200), (480, 260)]]) == 1
  expect folds([[(100, 0), (100, 600)]]) == 1
  expect folds([[(0, 90), (90, 0)]]) == 1
}

test "lines that cross a seam don't stiffen it" {
  seams = find_seams(leaded([[(0, 200), (480, 200)], [(90, 0), (90, 300), (0, 400)]]))
  expect seams.map(seam => seam.joints) == [[at(0, 200), at(90, 200), at(480, 200)]]
}

test "a kink has to be larger than the slack" {
  expect folds([[(0, 200), (240, 205), (480, 200)]]) == 1
  expect folds([[(0, 200), (240, 206), (480, 200)]]) == 0
}

test "a detour doesn't help while the straight way is still there" {
  expect folds([[(0, 200), (480, 200)], [(100, 200), (150, 260), (200, 200)]]) == 1
}

test "a seam that's broken, or that comes back to the same side, doesn't fold" {
  expect folds([[(0, 200), (230, 200)], [(250, 200), (480, 200)]]) == 0
  expect folds([[(0, 100), (4, 200), (0, 300)]]) == 0
}

test "any tangle of wandering lines folds just where a ruler says" (seed: Int) {
  // Four lines in a band 14 mm wide cross often, and wander by about as much as the slack.
  lines: List<List<(Across, Down)>> = scattered(seed, 16, 14)
    .chunks(4)
    .map(wobbles => { List.filled_by(4, i => (i * 160, i * 50 + wobbles[i].1)) })

  expect_true_seams(leaded(lines))
  expect_true_seams(
    leaded(
      lines[..1].list() + [scattered(seed, 9, 30).map(((x, y)) => (max(x - 9, 0), max(y - 9, 0)))]
    )
  )
}
