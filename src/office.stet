// What the forecast office supplies, in the file that --config names.
import json { Json }
import ./coast { Coast }
import ./summary { Tolerances }
import ./warning { Warning }

pub data Office is Json { coast: Coast, warnings: List<Warning>, merge_within: Tolerances }
