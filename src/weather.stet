// The values that are forecast for one stretch in one hour.
import ./compass { Direction }

// The ranges are well beyond anything that has been measured at sea.
pub type Speed = Int where 0 <= it <= 99  // in metres per second
pub type Metres = Decimal(1)
pub type Height = Metres where 0 <= it <= 40        // of the waves
pub type Visibility = Int where 0 <= it <= 100_000  // in metres

// The direction is where the wind comes from. A calm has none, so it's always given the same one.
pub data Wind { direction: Direction, speed: Speed } where speed > 0 or direction == 0

pub const calm = Wind { direction: 0, speed: 0 }

pub data Conditions { wind: Wind, waves: Height, visibility: Visibility }

pub table VisibilityClass | words: Str {
  very_poor               | "very poor"
  poor                    | "poor"
  moderate                | "moderate"
  good                    | "good"
}

pub table class_of(visibility: Visibility) -> VisibilityClass {
  0..=1_000      => :very_poor
  1_001..=4_000  => :poor
  4_001..=10_000 => :moderate
  else           => :good
}

// What has been entered so far, or the part of it that one command sets.
pub data Entry { wind: Wind? = none, waves: Height? = none, visibility: Visibility? = none }

// Returns none unless every element has been entered.
pub fn Entry.conditions(self) -> Conditions? {
  claim (result is none) == (@wind is none or @waves is none or @visibility is none)
  claim if result is some(sea) {
    @wind == sea.wind and @waves == sea.waves and @visibility == sea.visibility
  }

  Conditions { wind: try @wind, waves: try @waves, visibility: try @visibility }
}

// Names the elements that haven't been entered.
pub fn Entry.missing(self) -> List<Text> {
  var names = List<Text>()
  if @wind is none { names.push("wind") }
  if @waves is none { names.push("waves") }
  if @visibility is none { names.push("visibility") }
  names
}

// The elements that `new_values` gives are replaced, and the others are as they were.
pub spec fn Entry.is_overlay(self, earlier: Entry, new_values: Entry) -> Bool {
  @wind == (if new_values.wind is none { earlier.wind } else { new_values.wind })
    and @waves == (if new_values.waves is none { earlier.waves } else { new_values.waves })
    and @visibility
      == (if new_values.visibility is none { earlier.visibility } else { new_values.visibility })
}

pub spec fn Entry.has_elements_of(self, earlier: Entry) -> Bool {
  (@wind is not none or earlier.wind is none)
    and (@waves is not none or earlier.waves is none)
    and (@visibility is not none or earlier.visibility is none)
}

pub fn Entry.overlay(edit self, new_values: Entry) {
  claim @is_overlay(old self, new_values)

  @wind = new_values.wind else @wind
  @waves = new_values.waves else @waves
  @visibility = new_values.visibility else @visibility
}
