// A place in the drawing. x runs from the king's middle toward his left, and y runs down.
pub data Point { x: F64, y: F64 }

pub fn Point.new(x: F64, y: F64) -> Point { Point { x, y } }

pub fn Point.moved(self, x: F64, y: F64) -> Point { Point(@x + x, @y + y) }

pub fn Point.toward(self, other: Point, share: F64) -> Point {
  @moved((other.x - @x) * share, (other.y - @y) * share)
}

pub fn Point.distance_to(self, other: Point) -> F64 { (other.x - @x).hypot(other.y - @y) }

pub fn Point.svg(self) -> Text { "{@x.to_fixed(1)} {@y.to_fixed(1)}" }

// The joint between two bones of one length. A `bend` of 1 or -1 says which way it sticks out.
pub fn joint(from: Point, to: Point, bone: F64, bend: F64) -> Point {
  (across, down) = (to.x - from.x, to.y - from.y)
  span = from.distance_to(to)
  bulge = max(bone * bone - span * span / 4.0, 0.0).sqrt() * bend / span
  from.toward(to, 0.5).moved(down * bulge, -across * bulge)
}

// Where two lines meet. They mustn't be parallel.
pub fn crossing(first: (Point, Point), second: (Point, Point)) -> Point {
  ((a, b), (c, d)) = (first, second)
  (across, down) = (d.x - c.x, d.y - c.y)
  share = ((c.x - a.x) * down - (c.y - a.y) * across) / ((b.x - a.x) * down - (b.y - a.y) * across)
  a.toward(b, share)
}
