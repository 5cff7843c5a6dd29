// Directions, the shifts between them, and the names of the compass's sixteen points.
must not panic

pub type Direction = Int where 0 <= it < 360  // in degrees, clockwise from north

// Returns how far the wind turns. That's positive if it veers, which is clockwise, and negative if
// it backs. Half a turn counts as positive.
pub fn shift(from: Direction, to: Direction) -> Int {
  // **Shifts.** The turn arrives at the new direction, and no other turn that does is shorter.
  claim (from + result).floor_mod(360) == to
  claim every turn: Int {
    if (from + turn).floor_mod(360) == to { result.abs() <= turn.abs() }
  }

  claim -180 < result <= 180

  clockwise = (to - from).floor_mod(360)
  if clockwise > 180 { clockwise - 360 } else { clockwise }
}

expect shift(350, 10) == 20 and shift(10, 350) == -20
expect shift(90, 270) == 180 and shift(270, 90) == 180 and shift(90, 271) == -179

// The directions from `first` to `width` degrees clockwise of it.
pub data Arc { first: Direction, width: Int } where 0 <= width < 360

pub fn Arc.has(self, direction: Direction) -> Bool { (direction - @first).floor_mod(360) <= @width }
pub fn Arc.last(self) -> Direction { (@first + @width) % 360 }

// Returns an arc around both. If one of less than half a turn will do, this is the narrowest.
pub fn Arc.join(self, other: Arc) -> Arc {
  claim every direction: Direction {
    if @has(direction) or other.has(direction) { result.has(direction) }
  }

  offset = shift(@first, other.first)
  left = min(0, offset)
  right = max(@width, offset + other.width)
  Arc { first: (@first + left).floor_mod(360), width: min(right - left, 359) }
}

// Two directions are joined the short way round too.
pub proof fn joins_the_short_way(a: Direction, b: Direction) {
  claim Arc { first: a, width: 0 }.join(Arc { first: b, width: 0 }).width == shift(a, b).abs()
}

test "an arc can cross north" {
  arc = Arc { first: 5, width: 10 }.join(Arc { first: 345, width: 5 })
  expect arc == Arc { first: 345, width: 30 } and arc.last() == 15
  expect arc.has(359) and arc.has(0) and not arc.has(16) and not arc.has(344)
}

pub table Point | words: Str {
  n             | "north"
  nne           | "north-northeast"
  ne            | "northeast"
  ene           | "east-northeast"
  e             | "east"
  ese           | "east-southeast"
  se            | "southeast"
  sse           | "south-southeast"
  s             | "south"
  ssw           | "south-southwest"
  sw            | "southwest"
  wsw           | "west-southwest"
  w             | "west"
  wnw           | "west-northwest"
  nw            | "northwest"
  nnw           | "north-northwest"
}

// Half a degree is rounded up.
pub fn Point.direction(self) -> Direction { (Int(self) * 45 + 1) / 2 }

pub fn nearest_point(direction: Direction) -> Point {
  claim shift(direction, result.direction()).abs() <= 11

  Point.all[(direction * 4 + 45) / 90 % 16]
}

expect nearest_point(349) == :n and nearest_point(11) == :n and nearest_point(12) == :nne
expect Point.n.direction() == 0 and Point.nne.direction() == 23 and Point.sw.direction() == 225
