// What the forecast office supplies, in the file that --config names.
import json { Json }
import ./coast { Coast }

pub data Office is Json { coast: Coast }
