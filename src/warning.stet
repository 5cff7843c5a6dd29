// The warnings that the office gives, and the thresholds that set them off.
import json { Json }
import ./coast { Name }
import ./weather { Conditions, Entry, Height, Speed, Visibility }

pub type Level = wind(Speed) | waves(Height) | visibility(Visibility)

// One item of the config's list of warnings. `name` is that of the warning which it sets off.
pub data Threshold is Json { name: Name, at: Level }

// A value that equals the threshold reaches it. Visibility reaches it by falling.
pub fn Threshold.applies_to(self, conditions: Conditions) -> Bool {
  match @at {
    :wind(speed) => conditions.wind.speed >= speed
    :waves(height) => conditions.waves >= height
    :visibility(metres) => conditions.visibility <= metres
  }
}

// The same, for values that may lack an element. One that's missing reaches nothing.
pub fn Threshold.is_reached_by(self, entry: Entry) -> Bool {
  claim every sea: Conditions {
    shares_element = match @at {
      :wind(_) => entry.wind == sea.wind
      :waves(_) => entry.waves == sea.waves
      :visibility(_) => entry.visibility == sea.visibility
    }

    if shares_element { result == @applies_to(sea) }
  }

  match @at {
    :wind(speed) => entry.wind is some(wind) and wind.speed >= speed
    :waves(height) => entry.waves is some(waves) and waves >= height
    :visibility(metres) => entry.visibility is some(visibility) and visibility <= metres
  }
}

// The conditions reach one of the thresholds that have this name.
pub spec fn holds(name: Str, thresholds: [Threshold], conditions: Conditions) -> Bool {
  any threshold in thresholds { threshold.name == name and threshold.applies_to(conditions) }
}

// The same warnings hold in both, though perhaps by different thresholds.
pub spec fn are_same(thresholds: [Threshold], a: Conditions, b: Conditions) -> Bool {
  every threshold in thresholds {
    holds(threshold.name, thresholds, a) == holds(threshold.name, thresholds, b)
  }
}

spec fn first_place(name: Str, thresholds: [Threshold]) -> Int {
  thresholds.find_where(threshold => threshold.name == name) else thresholds.size
}

// The names in order, each once. A reader can't tell apart two thresholds that share a name.
fn names(thresholds: [Threshold]) -> List<Text> {
  claim every threshold in thresholds { result.has(threshold.name) }
  claim every at in 1..result.size {
    first_place(result[at - 1], thresholds) < first_place(result[at], thresholds)
  }

  var found = List<Text>()
  for place, threshold in thresholds {
    invariant every name in found { first_place(name, thresholds) < place }

    found.push_unique(threshold.name)
  }

  found
}

// What a bulletin warns of, such as a gale. It holds wherever any of its thresholds is reached.
pub data Warning { name: Text, thresholds: List<Threshold> }

pub fn Warning.applies_to(self, conditions: Conditions) -> Bool {
  @thresholds.any(threshold => threshold.applies_to(conditions))
}

pub fn Warning.is_reached_by(self, entry: Entry) -> Bool {
  @thresholds.any(threshold => threshold.is_reached_by(entry))
}

// It has just the thresholds of its name.
pub spec fn Warning.is_gathered_from(self, thresholds: [Threshold]) -> Bool {
  every threshold: Threshold {
    @thresholds.has(threshold) == (thresholds.has(threshold) and threshold.name == @name)
  }
}

// Each name has one warning, in the place of its first threshold.
pub spec fn are_gathered_from(warnings: [Warning], thresholds: [Threshold]) -> Bool {
  (every at in 1..warnings.size {
    first_place(warnings[at - 1].name, thresholds) < first_place(warnings[at].name, thresholds)
  })
    and (every threshold in thresholds {
      any warning in warnings { warning.name == threshold.name }
    })
    and every warning in warnings { warning.is_gathered_from(thresholds) }
}

pub fn gather(thresholds: [Threshold]) -> List<Warning> {
  claim are_gathered_from(result, thresholds)

  names(thresholds).map(name => Warning {
    name,
    thresholds: thresholds.filter(threshold => threshold.name == name),
  })
}

test "an element that isn't given reaches no threshold" {
  at = each(Level.wind(0), :waves(0), :visibility(100_000))
  expect not Threshold { name: "always", at }.is_reached_by(Entry {})
}

test "a threshold is reached at its own value, and not just short of it" {
  conditions = Conditions {
    wind: weather.Wind { direction: 0, speed: 15 },
    waves: 7,
    visibility: 1000,
  }

  for at in [Level.wind(15), :waves(7), :visibility(1000)] {
    expect Threshold { name: "reached", at }.applies_to(conditions)
  }

  for at in [Level.wind(16), :waves(7.1), :visibility(999)] {
    expect not Threshold { name: "not reached", at }.applies_to(conditions)
  }
}
