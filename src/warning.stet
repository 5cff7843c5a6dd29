// The warnings that the office gives, and the thresholds that set them off.
import json { Json }
import ./coast { Name }
import ./weather { Conditions, Height, Speed, Visibility }

pub type Threshold = wind(Speed) | waves(Height) | visibility(Visibility)

pub data Warning is Json { name: Name, at: Threshold }

// A value that equals the threshold reaches it. Visibility reaches it by falling.
pub fn Warning.applies_to(self, conditions: Conditions) -> Bool {
  match @at {
    :wind(speed) => conditions.wind.speed >= speed
    :waves(height) => conditions.waves >= height
    :visibility(metres) => conditions.visibility <= metres
  }
}

test "a threshold is reached at its own value, and not just short of it" {
  conditions = Conditions {
    wind: weather.Wind { direction: 0, speed: 15 },
    waves: 7,
    visibility: 1000,
  }

  for at in [Threshold.wind(15), :waves(7), :visibility(1000)] {
    expect Warning { name: "reached", at }.applies_to(conditions)
  }

  for at in [Threshold.wind(16), :waves(7.1), :visibility(999)] {
    expect not Warning { name: "not reached", at }.applies_to(conditions)
  }
}
