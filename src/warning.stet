// The warnings that the office gives, and the thresholds that set them off.
import json { Json }
import ./coast { Name }
import ./weather { Conditions, Entry, Height, Speed, Visibility }

pub type Threshold = wind(Speed) | waves(Height) | visibility(Visibility)

pub data Warning is Json { name: Name, at: Threshold }

// A value that equals the threshold reaches it. Visibility reaches it by falling.
pub fn Warning.applies_to(self, conditions: Conditions) -> Bool {
  match @at {
    :wind(speed) => conditions.wind.speed >= speed
    :waves(height) => conditions.waves >= height
    :visibility(metres) => conditions.visibility <= metres
  }
}

// The same, for values that may lack an element. One that's missing reaches nothing.
pub fn Warning.is_reached_by(self, entry: Entry) -> Bool {
  claim every sea: Conditions {
    shares_element = match @at {
      :wind(_) => entry.wind == sea.wind
      :waves(_) => entry.waves == sea.waves
      :visibility(_) => entry.visibility == sea.visibility
    }

    if shares_element { result == @applies_to(sea) }
  }

  match @at {
    :wind(speed) => entry.wind is some(wind) and wind.speed >= speed
    :waves(height) => entry.waves is some(waves) and waves >= height
    :visibility(metres) => entry.visibility is some(visibility) and visibility <= metres
  }
}

// The conditions reach one of the thresholds that have this name.
pub spec fn holds(name: Str, warnings: [Warning], conditions: Conditions) -> Bool {
  any warning in warnings { warning.name == name and warning.applies_to(conditions) }
}

// The same warnings hold in both, though perhaps by different thresholds.
pub spec fn are_same(warnings: [Warning], a: Conditions, b: Conditions) -> Bool {
  every warning in warnings {
    holds(warning.name, warnings, a) == holds(warning.name, warnings, b)
  }
}

spec fn first_place(name: Str, warnings: [Warning]) -> Int {
  warnings.find_where(warning => warning.name == name) else warnings.size
}

// The names in order, each once. A reader can't tell apart two thresholds that share a name.
pub fn names(warnings: [Warning]) -> List<Text> {
  claim every warning in warnings { result.has(warning.name) }
  claim every at in 1..result.size {
    first_place(result[at - 1], warnings) < first_place(result[at], warnings)
  }

  var found = List<Text>()
  for place, warning in warnings {
    invariant every name in found { first_place(name, warnings) < place }

    found.push_unique(warning.name)
  }

  found
}

// The thresholds that share a name, which make one warning.
pub data Group { name: Text, thresholds: List<Warning> }

pub fn Group.applies_to(self, conditions: Conditions) -> Bool {
  @thresholds.any(warning => warning.applies_to(conditions))
}

pub fn Group.is_reached_by(self, entry: Entry) -> Bool {
  @thresholds.any(warning => warning.is_reached_by(entry))
}

// Each name has one group, which has just the thresholds of that name, and the place of the first.
pub spec fn are_groups_of(found: [Group], warnings: [Warning]) -> Bool {
  (every at in 1..found.size {
    first_place(found[at - 1].name, warnings) < first_place(found[at].name, warnings)
  })
    and (every warning in warnings {
      any group in found { group.name == warning.name }
    })
    and every group in found {
      every warning: Warning {
        group.thresholds.has(warning) == (warnings.has(warning) and warning.name == group.name)
      }
    }
}

pub fn groups(warnings: [Warning]) -> List<Group> {
  claim are_groups_of(result, warnings)

  names(warnings)
    .map(name => Group { name, thresholds: warnings.filter(warning => warning.name == name) })
}

test "an element that isn't given reaches no threshold" {
  at = each(Threshold.wind(0), :waves(0), :visibility(100_000))
  expect not Warning { name: "always", at }.is_reached_by(Entry {})
}

test "a threshold is reached at its own value, and not just short of it" {
  conditions = Conditions {
    wind: weather.Wind { direction: 0, speed: 15 },
    waves: 7,
    visibility: 1000,
  }

  for at in [Threshold.wind(15), :waves(7), :visibility(1000)] {
    expect Warning { name: "reached", at }.applies_to(conditions)
  }

  for at in [Threshold.wind(16), :waves(7.1), :visibility(999)] {
    expect not Warning { name: "not reached", at }.applies_to(conditions)
  }
}
