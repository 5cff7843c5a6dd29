// What the operator supplies, in the file that --config names.
import json { Json }
import ./coast { Coast }

pub data Config is Json { coast: Coast }
