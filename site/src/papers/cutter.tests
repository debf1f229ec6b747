// A slow model of cutting up sheets, which shares no code with sheets.stet. It looks for its own
// cuts, at every millimeter.
import ./blanks { Blank }
import ./sheets { Sheet }
import ./sizes { Stock }

pub data Box { left: Int, top: Int, right: Int, bottom: Int }

pub fn breaks_up(boxes: [Box]) -> Bool {
  if boxes.size <= 1 { return true }
  for at in 1..610 {
    for (before, after) in [
      (boxes.filter(it => it.right <= at), boxes.filter(it => it.left >= at)),
      (boxes.filter(it => it.bottom <= at), boxes.filter(it => it.top >= at)),
    ] {
      if before.is_empty() or after.is_empty() or before.size + after.size < boxes.size { continue }
      return breaks_up(before) and breaks_up(after)
    }
  }

  false
}

// The sheet for a rectangle is the smallest wanted one that it goes on, or else the smallest of
// all.
fn sheet_for(width: Int, height: Int, wanted: [Stock]) -> List<Int> {
  fitting = [(Stock.small, 305, 305), (Stock.half, 305, 610), (Stock.large, 610, 610)].filter(
    ((_, short, long)) => min(width, height) <= short and max(width, height) <= long
  )

  (_, short, long) = fitting.first_where(it => wanted.has(it.0)) else fitting[0]
  [short, long]
}

// The layout has to come apart, and be on the right sheet for the blank in its corner.
pub fn expect_good_sheet(across: Int, down: Int, boxes: [Box], wanted: [Stock]) {
  expect not boxes.is_empty() and breaks_up(boxes) and boxes.all(it => it.left >= 0 and it.top >= 0)
  reaches = [boxes.map(it => it.right).max() else 0, boxes.map(it => it.bottom).max() else 0]
  expect reaches[0] <= across and reaches[1] <= down
  expect [across, down] == sheet_for(boxes[0].right, boxes[0].bottom, wanted)

  // Nor would the whole layout go on a smaller one.
  expect [across, down] == sheet_for(reaches[0], reaches[1], wanted)
}

pub fn expect_good_layout(blanks: [Blank], sheets: [Sheet], wanted: [Stock]) {
  expect sheets.flat_map(sheet => sheet.blanks.map(it => it.blank)).sorted_by(it => it.number)
    == blanks
  for sheet in sheets {
    boxes = sheet.blanks.map(it => {
      (a, b) = (it.blank.across, it.blank.down)
      (width, height) = if it.is_turned { (b, a) } else { (a, b) }
      Box { left: it.left, top: it.top, right: it.left + width, bottom: it.top + height }
    })

    expect_good_sheet(sheet.stock.across, sheet.stock.down, boxes, wanted)
  }
}

test "a pinwheel can't be cut, and nor can blanks that overlap" {
  pinwheel = [(0, 0, 20, 10), (20, 0, 30, 20), (10, 20, 30, 30), (0, 10, 10, 30)].map(
    ((left, top, right, bottom)) => Box { left, top, right, bottom }
  )

  expect not breaks_up(pinwheel) and breaks_up(pinwheel[..3])
  expect not breaks_up([pinwheel[0], Box { left: 19, top: 9, right: 40, bottom: 40 }])
}
