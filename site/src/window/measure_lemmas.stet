part of measure

// No place on the line has a smaller square of its distance than `top / bottom`, and one has that.
spec fn is_least_gap(top: Int, bottom: Int, point: Point, from: Point, to: Point) -> Bool {
  top >= 0
    and bottom > 0
    and (every at: Share {
      gap_squared(at, point, from, to) * bottom >= top * square(at.whole)
    })
    and (any at: Share {
      gap_squared(at, point, from, to) * bottom == top * square(at.whole)
    })
}

// The nearest place is one of the ends, or else it's square on to the point.
proof fn nearest_place(along: Int, span: Int, point: Point, from: Point, to: Point) {
  require span == from.distance_squared(to)
  require along == (point.x - from.x) * (to.x - from.x) + (point.y - from.y) * (to.y - from.y)
  claim if along <= 0 {
    is_least_gap(point.distance_squared(from), 1, point, from, to)
  }

  claim if along >= span { is_least_gap(point.distance_squared(to), 1, point, from, to) }
  claim if 0 < along < span {
    is_least_gap(square(turn(from, to, point)), span, point, from, to)
  }

  if along <= 0 {
    prove gap_squared(Share { part: 0, whole: 1 }, point, from, to) == point.distance_squared(from)
    prove every at: Share {
      gap_squared(at, point, from, to) >= point.distance_squared(from) * square(at.whole)
    } by {
      leads_away(
        gap_squared(at, point, from, to),
        point.distance_squared(from),
        -along,
        span,
        at.part,
        at.whole,
      )
    }
  }

  if along >= span {
    prove gap_squared(Share { part: 1, whole: 1 }, point, from, to) == point.distance_squared(to)
    prove every at: Share {
      gap_squared(at, point, from, to) >= point.distance_squared(to) * square(at.whole)
    } by {
      leads_away(
        gap_squared(at, point, from, to),
        point.distance_squared(to),
        along - span,
        span,
        at.whole - at.part,
        at.whole,
      )
    }
  }

  if 0 < along < span {
    spec aside = square(turn(from, to, point))
    prove every at: Share {
      gap_squared(at, point, from, to) * span
        == aside * square(at.whole) + square(at.part * span - at.whole * along)
    }

    prove gap_squared(Share { part: along, whole: span }, point, from, to) * span
      == aside * square(span)
  }
}

// By the law of cosines, a line that sets off away from a point never comes nearer to it.
proof fn leads_away(gap: Int, first_gap: Int, away: Int, span: Int, part: Int, whole: Int) {
  require away >= 0 and span >= 0 and part >= 0 and whole > 0
  require gap == first_gap * square(whole) + 2 * away * part * whole + span * square(part)
  claim gap >= first_gap * square(whole)
}

proof fn least_gap_rounds_truly(
  root: Int,
  top: Int,
  bottom: Int,
  point: Point,
  from: Point,
  to: Point,
) {
  require is_least_gap(top, bottom, point, from, to)
  require rounds_to_at_most(root, top, bottom) and not rounds_to_at_most(root - 1, top, bottom)
  claim is_true_distance(root, point, from, to)

  prove every limit: Int { is_within(limit, point, from, to) == (root <= limit) } by {
    least_gap_decides(limit, top, bottom, point, from, to)
  }
}

proof fn least_gap_decides(
  limit: Int,
  top: Int,
  bottom: Int,
  point: Point,
  from: Point,
  to: Point,
) {
  require is_least_gap(top, bottom, point, from, to)
  claim is_within(limit, point, from, to) == rounds_to_at_most(limit, top, bottom)

  prove every at: Share {
    if rounds_to_at_most(limit, gap_squared(at, point, from, to), square(at.whole)) {
      rounds_to_at_most(limit, top, bottom)
    }
  } by {
    less_rounds_to_no_more(limit, top, bottom, gap_squared(at, point, from, to), square(at.whole))
  }
}

// a / b is no more than c / d.
proof fn less_rounds_to_no_more(limit: Int, a: Int, b: Int, c: Int, d: Int) {
  require b > 0 and d > 0 and a * d <= c * b and rounds_to_at_most(limit, c, d)
  claim rounds_to_at_most(limit, a, b)

  prove 4 * c * b < square(2 * limit + 1) * d * b
}
