// The sketch is drawn on a sheet of rubber, with a pin through each place. This says where the rest
// of the sheet goes when the pins are moved.
import ./plane { Point, point, zero }

pub data Pin { from: Point, to: Point }

// Pins that are nearer together than about this can't turn or shrink the sheet far from them.
const stiffness = 140.0

// Fits a shift, a turn and a scale to the pins, with the nearest counting most, and applies them to
// this one point. The method is known as moving least squares.
pub fn warp(pins: [Pin], at: Point) -> Point {
  if pins.is_empty() { return at }
  var weights = 0.0, offsets = zero, shifts = zero, spreads = 0.0, twists = zero
  for pin in pins {
    (offset, shift) = (pin.from - at, pin.to - pin.from)
    squared = offset.length_squared() + 0.01
    weight = 1.0 / (squared * squared.sqrt())
    weights += weight
    offsets += offset * weight
    shifts += shift * weight
    spreads += squared * weight
    twists += twist_of(offset, shift) * weight
  }

  (offset, shift) = (offsets / weights, shifts / weights)
  spread = spreads / weights - offset.length_squared() + stiffness * stiffness
  twist = (twists / weights - twist_of(offset, shift)) / spread
  at + shift - offset.rotate(twist)
}

// How much of a shift is along an offset, and how much is across it.
fn twist_of(offset: Point, shift: Point) -> Point { point(offset.dot(shift), offset.cross(shift)) }
