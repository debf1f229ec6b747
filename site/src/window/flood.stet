// Gives each triangle the number of its pane, by flooding outward until lead stops the flood.
// `doors` has the positions of the triangles that each one opens onto.

pub fn number_panes(doors: [List<Size>]) -> List<Size> {
  proved require are_two_way(doors)
  claim result.size == doors.size

  // The flood goes through every door, and gets nowhere by any other way.
  claim is_even_across(doors, result)
  claim every marks: List<Size> {
    if is_even_across(doors, marks) {
      every i in 0..doors.size {
        every j in 0..doors.size { result[i] != result[j] or marks[i] == marks[j] }
      }
    }
  }

  var numbers: List<Size?> = List.filled(doors.size, none), starts = List<Size>()
  for start in 0..doors.size {
    // No door leads out of a pane that's finished, so the next flood can't get into one.
    invariant is_shut(doors, numbers)
    invariant every i, number in numbers {
      if number is some(pane) { pane < starts.size and is_reachable(starts[pane], i, doors) }
    }

    if numbers[start] is not none { continue }
    flood(start, starts.size, doors, edit numbers)
    starts.push(start)
  }

  numbers.map(number => number else panic("the flood missed a triangle"))
}

fn flood(start: Size, pane: Size, doors: [List<Size>], edit numbers: List<Size?>) {
  proved require are_two_way(doors)
    and is_shut(doors, numbers)
    and start < doors.size
    and numbers[start] is none
  claim is_shut(doors, numbers) and numbers[start] is not none
  claim every i in 0..doors.size {
    numbers[i] == (old numbers)[i] or (numbers[i] == pane and is_reachable(start, i, doors))
  }

  var waiting: List<Size> = [start]
  while waiting.pop() is some(index) {
    invariant numbers.size == doors.size and (numbers[start] is not none or waiting.has(start))
    invariant every i in waiting {
      i < doors.size and (old numbers)[i] is none and is_reachable(start, i, doors)
    }

    invariant every i in 0..doors.size {
      numbers[i] == (old numbers)[i]
        or ((old numbers)[i] is none
          and numbers[i] == pane
          and is_reachable(start, i, doors)
          and every next in doors[i] { numbers[next] == pane or waiting.has(next) })
    }

    if numbers[index] is not none { continue }
    numbers[index] = pane
    waiting.extend(doors[index])
  }
}

pub spec fn are_two_way(doors: [List<Size>]) -> Bool {
  every i in 0..doors.size {
    every next in doors[i] { next < doors.size and doors[next].has(i) }
  }
}

// Both sides of each door have the same mark.
pub spec fn is_even_across(doors: [List<Size>], marks: [Size]) -> Bool {
  marks.size == doors.size and every i in 0..doors.size {
    every next in doors[i] { next < doors.size and marks[next] == marks[i] }
  }
}

spec fn is_shut(doors: [List<Size>], numbers: [Size?]) -> Bool {
  numbers.size == doors.size and every i in 0..doors.size {
    every next in doors[i] { next < doors.size and numbers[next] == numbers[i] }
  }
}

spec fn is_reachable(from: Int, to: Int, doors: [List<Size>]) -> Bool {
  0 <= from < doors.size and 0 <= to < doors.size and every marks: List<Size> {
    if is_even_across(doors, marks) { marks[from] == marks[to] }
  }
}
