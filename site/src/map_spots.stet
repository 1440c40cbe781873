// Where a landmark's spot is in the drawing, and which spot is at a point of it.
import ../../share/hill { Spot }

// A margin, in percent of the drawing, leaves room for the names of the outermost landmarks.
const margin = 8.0
const scale = (100.0 - 2.0 * margin) / 100.0

pub fn left(spot: Spot) -> F64 { margin + F64(spot.across) * scale }
pub fn top(spot: Spot) -> F64 { margin + F64(100 - spot.height) * scale }

// The nearest spot to a point, which is given in fractions of the drawing's width and height.
pub fn spot_at(x: F64, y: F64) -> Spot { Spot { across: percent(x), height: 100 - percent(y) } }

pub fn shifted(spot: Spot, dx: F64, dy: F64) -> Spot {
  spot_at(left(spot) / 100.0 + dx, top(spot) / 100.0 + dy)
}

fn percent(fraction: F64) -> Int {
  ((fraction * 100.0 - margin) / scale).round().to_int_clamped(0, 100)
}

expect spot_at(0.5, 0.08) == Spot { across: 50, height: 100 }
expect shifted(Spot { across: 10, height: 90 }, -1.0, 0.42) == Spot { across: 0, height: 40 }
