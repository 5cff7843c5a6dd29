// What the forecast office supplies, in the file that --config names.
import json { Json }
import ./amendment { AmendmentLimits }
import ./coast { Coast }
import ./merge
import ./summary { Tolerances }
import ./warning { Threshold, Warning }

pub data Office {
  coast: Coast,
  thresholds: List<Threshold>,
  merge_within: Tolerances,
  amend_at: AmendmentLimits,
}

pub Office is Json { thresholds as "warnings" }

pub fn Office.warnings(self) -> List<Warning> { warning.gather(@thresholds) }

pub fn Office.merge_rules(self) -> merge.Rules {
  merge.Rules { tolerances: @merge_within, thresholds: @thresholds }
}

pub fn Office.amendment_rules(self) -> amendment.Rules { amendment.Rules(@amend_at, @thresholds) }
