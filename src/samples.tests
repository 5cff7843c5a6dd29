// Values that several modules' tests use.
import ./coast { Coast }
import ./compass { Direction }
import ./office { AmendmentLimits, Config, Office }
import ./summary { Tolerances }
import ./warning { Threshold }
import ./weather { Conditions, Height, Speed, Visibility, Wind }

pub const tolerances = Tolerances { direction: 30, speed: 3, waves: 0.5 }

const limits = AmendmentLimits {
  direction: 45,
  direction_from_speed: 6,
  speed: 5,
  waves: 1.5,
  visibility_steps: [1000, 4000],
}

pub const thresholds: List<Threshold> = [
  Threshold { name: "gale", at: :wind(15) },
  Threshold { name: "storm", at: :wind(25) },
  Threshold { name: "high seas", at: :waves(7) },
  Threshold { name: "dense fog", at: :visibility(200) },
]

pub const config = Config {
  coast: Coast { points: ["A", "B"] },
  thresholds,
  merge_within: tolerances,
  amend_at: limits,
}

pub const bergen = Office(config)

pub fn sea(
  direction: Direction,
  speed: Speed,
  waves: Height = 2,
  visibility: Visibility = 20_000,
) -> Conditions {
  Conditions { wind: Wind { direction, speed }, waves, visibility }
}
