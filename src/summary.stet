// The range of some conditions, and the rule for when they match well enough to be merged.
import json { Json }
import ./compass { Arc }
import ./warning { Threshold, Warning }
import ./weather { Conditions, Height, Speed, Visibility, Wind }

// Both ends are included.
pub data Range<T: Ordered + Copy> { low: T, high: T } where low <= high

pub spec fn Range.has<T: Ordered + Copy>(self, value: T) -> Bool { @low <= value <= @high }

fn Range.join<T: Ordered + Copy>(self, other: Range<T>) -> Range<T> {
  Range { low: min(@low, other.low), high: max(@high, other.high) }
}

pub data Summary {
  direction: Arc,
  speed: Range<Speed>,
  waves: Range<Height>,
  visibility: Range<Visibility>,
}

pub fn Summary.of(conditions: Conditions) -> Summary {
  Conditions { wind, waves, visibility } = conditions
  Summary {
    direction: Arc { first: wind.direction, width: 0 },
    speed: Range { low: wind.speed, high: wind.speed },
    waves: Range { low: waves, high: waves },
    visibility: Range { low: visibility, high: visibility },
  }
}

pub spec fn Summary.includes(self, conditions: Conditions) -> Bool {
  @direction.has(conditions.wind.direction)
    and @speed.low <= conditions.wind.speed <= @speed.high
    and @waves.low <= conditions.waves <= @waves.high
    and @visibility.low <= conditions.visibility <= @visibility.high
}

pub spec fn Summary.encloses(self, other: Summary) -> Bool {
  every conditions: Conditions {
    if other.includes(conditions) { @includes(conditions) }
  }
}

pub fn Summary.join(self, other: Summary) -> Summary {
  claim result.encloses(self) and result.encloses(other)

  Summary {
    direction: @direction.join(other.direction),
    speed: @speed.join(other.speed),
    waves: @waves.join(other.waves),
    visibility: @visibility.join(other.visibility),
  }
}

// Whether the worst of the values reaches the threshold.
pub fn Summary.reaches(self, threshold: Threshold) -> Bool {
  match threshold.at {
    :wind(speed) => @speed.high >= speed
    :waves(height) => @waves.high >= height
    :visibility(metres) => @visibility.low <= metres
  }
}

pub fn Summary.has_warning(self, warning: Warning) -> Bool {
  warning.thresholds.any(threshold => @reaches(threshold))
}

// Whether some of the values reach the threshold, and others don't.
fn Summary.straddles(self, threshold: Threshold) -> Bool {
  match threshold.at {
    :wind(speed) => @speed.low < speed <= @speed.high
    :waves(height) => @waves.low < height <= @waves.high
    :visibility(metres) => @visibility.low <= metres < @visibility.high
  }
}

// Over a wider arc than this, the wind no longer has one direction to veer or back from.
pub type DirectionTolerance = Int where 0 <= it <= 90

// How far apart values may be, and still match.
pub data Tolerances is Json { direction: DirectionTolerance, speed: Speed, waves: Height }

// Whether the values are alike enough to be described together.
pub fn Summary.is_uniform(self, tolerances: Tolerances, thresholds: [Threshold]) -> Bool {
  // The values of a uniform summary all have the same warnings, which are the summary's own.
  claim every conditions: Conditions {
    if result and @includes(conditions) {
      every threshold in thresholds { @reaches(threshold) == threshold.applies_to(conditions) }
    }
  }

  @direction.width <= tolerances.direction
    and @speed.high - @speed.low <= tolerances.speed
    and (@speed.low == 0) == (@speed.high == 0)  // A calm has no direction to match a wind's.
    and @waves.high - @waves.low <= tolerances.waves
    and weather.class_of(@visibility.low) == weather.class_of(@visibility.high)
    and not thresholds.any(threshold => @straddles(threshold))
}

// Equal conditions always match, whatever the office supplies.
pub proof fn equals_match(conditions: Conditions, tolerances: Tolerances, thresholds: [Threshold]) {
  claim Summary.of(conditions).join(Summary.of(conditions)).is_uniform(tolerances, thresholds)
}
