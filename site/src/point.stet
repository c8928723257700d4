// A place on the windshield, or a step across it. It's measured in cells, with y pointing down.
pub data Point { x: F64, y: F64 }
pub Point is vector

pub fn Point.new(x: F64, y: F64) -> Point { Point { x, y } }

pub fn Point.length(self) -> F64 { (@x * @x + @y * @y).sqrt() }

pub fn Point.distance_to(self, other: Point) -> F64 { (self - other).length() }

// Returns the point that's `share` of the way from this one to `other`.
pub fn Point.toward(self, other: Point, share: F64) -> Point { self + (other - self) * share }

pub fn Point.below(self, distance: F64) -> Point { Point(@x, @y + distance) }
