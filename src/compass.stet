// Directions, and the names of the compass's sixteen points.

pub type Direction = Int where 0 <= it < 360  // in degrees, clockwise from north

pub table Point | words: Str {
  n             | "north"
  nne           | "north-northeast"
  ne            | "northeast"
  ene           | "east-northeast"
  e             | "east"
  ese           | "east-southeast"
  se            | "southeast"
  sse           | "south-southeast"
  s             | "south"
  ssw           | "south-southwest"
  sw            | "southwest"
  wsw           | "west-southwest"
  w             | "west"
  wnw           | "west-northwest"
  nw            | "northwest"
  nnw           | "north-northwest"
}

// Half a degree is rounded up.
pub fn Point.direction(self) -> Direction { (Int(self) * 45 + 1) / 2 }

expect Point.n.direction() == 0 and Point.nne.direction() == 23 and Point.sw.direction() == 225
