import ../testing/samples { at, leaded, scattered }
import ../window/grid { Across, Down }
import ./ruler { expect_true_seams }

fn folds(lines: [List<(Across, Down)>]) -> Int { find_seams(leaded(lines)).size }

test "a straight seam folds, whether it runs across, down or over a corner" {
  expect folds([[(0, 200), (480, 260)]]) == 1
  expect folds([[(100, 0), (100, 600)]]) == 1
  expect folds([[(0, 90), (90, 0)]]) == 1
}

test "lines that cross a seam don't stiffen it" {
  seams = find_seams(leaded([[(0, 200), (480, 200)], [(90, 0), (90, 300), (0, 400)]]))
  expect seams.map(seam => seam.joints) == [[at(0, 200), at(90, 200), at(480, 200)]]
}

test "a kink has to be larger than the slack" {
  expect folds([[(0, 200), (240, 205), (480, 200)]]) == 1
  expect folds([[(0, 200), (240, 206), (480, 200)]]) == 0
}

test "a detour doesn't help while the straight way is still there" {
  expect folds([[(0, 200), (480, 200)], [(100, 200), (150, 260), (200, 200)]]) == 1
}

test "a seam that's broken, or that comes back to the same side, doesn't fold" {
  expect folds([[(0, 200), (230, 200)], [(250, 200), (480, 200)]]) == 0
  expect folds([[(0, 100), (4, 200), (0, 300)]]) == 0
}

test "a hook or a fork at the frame doesn't stiffen a seam, and doesn't make it two" {
  expect folds([[(0, 455), (479, 455), (480, 448)]]) == 1
  expect folds([[(0, 455), (477, 455), (480, 449)], [(477, 455), (480, 461)]]) == 1
  expect folds([[(0, 455), (477, 455), (480, 453)], [(477, 455), (480, 457)]]) == 1
  expect folds([[(0, 455), (10, 455), (470, 455), (480, 455)]]) == 1
  expect folds([[(0, 455), (480, 455)], [(455, 455), (461, 459), (461, 600)]]) == 1
}

test "a hook may begin as far from the frame as the margin, and no farther" {
  expect folds([[(0, 470), (20, 455), (460, 455), (480, 440)]]) == 1
  expect folds([[(0, 470), (20, 455), (459, 455), (480, 440)]]) == 0
  expect folds([[(225, 0), (240, 20), (240, 580), (255, 600)]]) == 1
  expect folds([[(225, 0), (240, 21), (240, 580), (255, 600)]]) == 0
}

test "a hooked seam has to cross the window, and a loose end isn't a joint" {
  expect folds([[(0, 180), (10, 200), (200, 10), (180, 0)]]) == 0
  expect folds([[(0, 455), (470, 455)]]) == 0
}

test "seams that part in the open are listed apart, and so are two that only a tie joins" {
  expect folds([[(0, 455), (480, 455)], [(each(100, 430), 455), (480, 450)]]) == 2
  expect folds([[(0, 200), (480, 200)], [(0, 208), (480, 208)], [(9, 200), (9, 208)]]) == 2
}

test "any tangle of wandering lines folds just where a ruler says" (seed: Int) {
  // Four lines in a band 14 mm wide cross often, and wander by about as much as the slack.
  lines: List<List<(Across, Down)>> = scattered(seed, 16, 14)
    .chunks(4)
    .map(wobbles => { List.filled_by(4, i => (i * 160, i * 50 + wobbles[i].1)) })

  expect_true_seams(leaded(lines))

  // These stop near the frame, on either side of the margin, and may be hooked to it or left loose.
  hooked: List<List<(Across, Down)>> = scattered(seed, 8, 14).chunks(4).map(it => {
    places: List<(Across, Down)> = [
      (0, 280 + 3 * it[1].0),
      (12 + it[0].0, 300 + it[0].1),
      (240, 300 + it[1].1),
      (454 + it[3].0, 300 + it[3].1),
    ]
    if it[2].0 < 3 { places } else { places + [(480, 280 + 3 * it[2].1)] }
  })

  expect_true_seams(leaded(hooked))
  expect_true_seams(leaded(hooked.map(places => places.map(((x, y)) => (y, x * 5 / 4)))))
  expect_true_seams(
    leaded(
      lines[..1].list() + [scattered(seed, 9, 30).map(((x, y)) => (max(x - 9, 0), max(y - 9, 0)))]
    )
  )
}
