// What the forecast office supplies, in the file that --config names.
import json { Json }
import ./amendment { Thresholds }
import ./coast { Coast }
import ./merge
import ./summary { Tolerances }
import ./warning { Group, Warning }

pub data Office is Json {
  coast: Coast,
  warnings: List<Warning>,
  merge_within: Tolerances,
  amend_at: Thresholds,
}

pub fn Office.warning_groups(self) -> List<Group> { warning.groups(@warnings) }

pub fn Office.merge_rules(self) -> merge.Rules {
  merge.Rules { tolerances: @merge_within, warnings: @warnings }
}

pub fn Office.amendment_rules(self) -> amendment.Rules { amendment.Rules(@amend_at, @warnings) }
