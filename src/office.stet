// What the forecast office supplies, in the file that --config names.
import json { Json }
import ./coast { Coast }
import ./merge
import ./summary { Tolerances }
import ./warning { Threshold, Warning }
import ./weather { Height, Speed, Visibility }

// A limit of 0 would have unchanged values need an amendment for ever.
pub type ShiftLimit = Int where 1 <= it <= 180
pub type SpeedLimit = Speed where it >= 1
pub type HeightLimit = Height where it > 0

// A change of this much, or more, needs an amendment.
pub data AmendmentLimits is Json {
  direction: ShiftLimit,
  direction_from_speed: Speed,  // A shift counts if the wind is this strong before or after it.
  speed: SpeedLimit,
  waves: HeightLimit,
  // Falling to one of these counts, and so does rising above it.
  visibility_steps: List<Visibility>,
}

// The file, as it's written.
pub data Config {
  coast: Coast,
  thresholds: List<Threshold>,
  merge_within: Tolerances,
  amend_at: AmendmentLimits,
}

pub Config is Json { thresholds as "warnings" }

// This is the one place where thresholds are gathered into warnings. Whatever names a warning goes
// by `warnings`. The config's own list is for merging, for telling whether it has changed since a
// bulletin, and for claims.
pub type Office {
  pub readonly coast: Coast,
  pub readonly thresholds: List<Threshold>,
  pub readonly warnings: List<Warning>,
  pub readonly merge_within: Tolerances,
  pub readonly amend_at: AmendmentLimits,
}
  claim warning.are_gathered_from(@warnings, @thresholds)

pub fn Office.new(config: Config) -> Office {
  Config { coast, thresholds, merge_within, amend_at } = config
  Office { coast, thresholds, warnings: warning.gather(thresholds), merge_within, amend_at }
}

pub fn Office.merge_rules(self) -> merge.Rules {
  merge.Rules { tolerances: @merge_within, thresholds: @thresholds }
}
