import ../designs/catalog { Pattern, Subject }
import ../glazier/calipers { expect_true_neck }
import ../glazier/coins { expect_true_room }
import ../glazier/ruler { expect_true_notches, expect_true_seams }
import ../testing/book { par_window }

// The slow models have to agree that the window is sound. slow/whole-book.sh runs this on every
// pattern.
fn expect_solved(pattern: Pattern) {
  leading = par_window(pattern)
  expect_true_seams(leading)
  for piece in inspect(leading, pattern.design().picture).pieces {
    expect_true_neck(piece.outline.rim, 2)
    expect_true_notches(piece.outline.rim)
    expect_true_room(piece.outline.rim)
  }
}

test "the first patterns in the book can be leaded soundly" {
  set_time_limit(3m)
  expect_solved(Pattern { subject: each(Subject.all), number: each(1..=3) })
}

test "it copes with shapes that all but touch" {
  set_time_limit(2m)
  expect_solved(Pattern { subject: :birds, number: 75 })
  expect_solved(Pattern { subject: :boats, number: 23 })
}

test "it leaves no slanting neck in Birds 22, which was once lit with one" {
  set_time_limit(2m)
  expect_solved(Pattern { subject: :birds, number: 22 })
}

test "it leads each jay at noon soundly" {
  set_time_limit(3m)
  expect_solved(Pattern { subject: :birds, number: each(7, 19, 31, 43, 55, 67, 79, 91) })
}

test "it leaves no tiny pane, even where every cut across a neck would make one" {
  set_time_limit(3m)
  expect_solved(Pattern { subject: :birds, number: each(13, 14, 43) })
  expect_solved(Pattern { subject: :boats, number: 61 })
}
