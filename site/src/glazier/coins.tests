// A slow model of the rule about room, which shares no code with room.stet. It tries a coin at
// every place on a fine grid.
import ../window/grid { Point }
import ./room { find_cramping }

// The circle that's reported has to fit, and the model may find none that rounds to more.
pub fn expect_true_room(rim: [Point]) {
  room = find_cramping(rim) else {
    // A center that's between the model's places can have a little more room than they do.
    expect has_room_for(7.5, rim, 1) or has_room_for(7.5 - 0.15, rim, 10)
    return
  }

  expect room.width < 8 and width_at(room.center.x, room.center.y, rim) > F64(room.width) - 0.50001
  expect not has_room_for(F64(room.width) + 0.5, rim, 10)
}

fn has_room_for(width: F64, rim: [Point], tries_per_millimeter: Int) -> Bool {
  (xs, ys) = (rim.map(it => it.x).sorted(), rim.map(it => it.y).sorted())
  for x in xs[0]..xs[xs.size - 1] {
    for y in ys[0]..ys[ys.size - 1] {
      // No place in this square millimeter has over 1.5 mm more room than its middle.
      if width_at(F64(x) + 0.5, F64(y) + 0.5, rim) + 1.5 < width { continue }
      for i in 0..tries_per_millimeter * tries_per_millimeter {
        across = F64(i % tries_per_millimeter) / F64(tries_per_millimeter)
        down = F64(i / tries_per_millimeter) / F64(tries_per_millimeter)
        if width_at(F64(x) + across, F64(y) + down, rim) >= width { return true }
      }
    }
  }

  false
}

// Twice the distance to the rim, or zero unless the rim goes once round the place.
fn width_at(x: F64, y: F64, rim: [Point]) -> F64 {
  var least = 1000.0, radians = 0.0
  for i, from in rim {
    to = rim[(i + 1) % rim.size]
    (ax, ay, bx, by) = (F64(from.x) - x, F64(from.y) - y, F64(to.x) - x, F64(to.y) - y)
    (a, b, base) = (ax.hypot(ay), bx.hypot(by), (ax - bx).hypot(ay - by))
    leans_out = (a * a - b * b).abs() > base * base
    least = min(least, if leans_out { min(a, b) } else { (ax * by - ay * bx).abs() / base })
    radians += (ax * by - ay * bx).atan2(ax * bx + ay * by)
  }

  if radians > 6.0 { 2.0 * least } else { 0.0 }
}
