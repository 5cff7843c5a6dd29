// The coast is a line of named points, and a stretch lies between each point and the next.
import json { Json }

pub const max_stretches = 100

// The name of a place or of a warning, which is printed in bulletins.
pub type Name = Text where is_name(it), "must be 1 to 40 bytes of printable text"

fn is_name(name: Str) -> Bool {
  not name.is_blank() and name.size <= 40 and not name.chars.any(char => char.is_unsafe_to_print())
}

pub type Points = List<Name>
  where 2 <= it.size <= max_stretches + 1 and it.all(name => it.count(other => other == name) == 1),
    "must be 2 to 101 different names"

pub data Coast is Json { points: Points }

// Neighboring stretches, counted from 0. The one at `end` isn't among them.
pub data Stretches { first: Size, end: Size } where first < end

pub fn Coast.size(self) -> Size { @points.size - 1 }

// Values are saved under a stretch's two ends, so they stay with it if points are added elsewhere.
pub type StretchKey = (Text, Text)

pub fn Coast.key(self, stretch: Size) -> StretchKey { (@points[stretch], @points[stretch + 1]) }

pub fn Coast.has(self, key: StretchKey) -> Bool {
  claim result == any stretch in 0..@size() { key == @key(stretch) }

  for stretch in 0..@size() {
    if @key(stretch) == key { return true }
  }

  false
}

// So an edit of one stretch never lands on another.
pub proof fn keys_differ(coast: Coast, a: Size, b: Size) {
  require a < b < coast.size()
  claim coast.key(a) != coast.key(b)
}

pub fn Coast.name(self, stretches: Stretches) -> Text {
  "{@points[stretches.first]} to {@points[stretches.end]}"
}

// One stretch's name, after the number that selects it at the console.
pub fn Coast.numbered_name(self, stretch: Size) -> Text {
  "{stretch + 1} {@name(Stretches { first: stretch, end: stretch + 1 })}"
}
