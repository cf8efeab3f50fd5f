// Where things are in the picture. The ring is seen from a little above, so it's an ellipse, and a
// place on it is given in laps clockwise from the top.
import math { tau }
import ./count { Direction, RingSize, Seat }

pub const width = 800.0
pub const height = 650.0

pub data Point { x: F64, y: F64 }
pub data Ellipse { rx: F64, ry: F64 }

pub const center = Point { x: 400.0, y: 393.0 }
pub const ring = Ellipse { rx: 265.0, ry: 182.0 }
pub const sidelines = Ellipse { rx: 338.0, ry: 217.0 }

// A name's letters are squeezed to this width, so that it stays clear of the neighbors.
pub const widest_name = 78.0

pub fn laps_of(seat: Seat, size: RingSize) -> F64 { F64(seat) / F64(size) }

// A child with a name is taller than they're wide, so places are farther apart down the sides.
pub fn Ellipse.at(self, laps: F64) -> Point {
  angle = laps * tau - 0.175 * (2.0 * laps * tau).sin()
  Point { x: center.x + @rx * angle.sin(), y: center.y - @ry * angle.cos() }
}

// Children are drawn smaller in a crowded ring.
pub fn child_scale(size: RingSize) -> F64 { min(1.0, 1.3 - F64(size) * 0.045) }

pub fn sign(direction: Direction) -> F64 {
  if direction == :clockwise { 1.0 } else { -1.0 }
}

// The hand's laps keep adding up, so that it's seen to swing the way that the count goes. If it's
// already on the target, it goes all the way round.
pub fn swing(from: F64, target: F64, direction: Direction) -> F64 {
  target + (from - target + 0.51 * sign(direction)).round()
}

pub fn swing_shortest(from: F64, target: F64) -> F64 { target + (from - target).round() }

// The angle that points at a place on the ring, which isn't its angle on a circle.
pub fn bearing(laps: F64) -> F64 {
  place = ring.at(laps)
  seen = (place.x - center.x).atan2(center.y - place.y) / tau
  swing_shortest(laps, seen) * 360.0
}

expect swing(0.75, 0.0, :clockwise) == 1.0 and swing(0.75, 0.0, :counterclockwise) == 0.0
expect swing(2.25, 0.25, :clockwise) == 3.25 and swing(2.25, 0.25, :counterclockwise) == 1.25
expect bearing(1.25).round() == 450.0 and bearing(-0.125).round() == -46.0
