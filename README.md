# Coastal Forecast Composer

A TCP console where forecasters edit wind, waves and visibility by coastal stretch and hour, and
then approve a compact bulletin, or an amendment, that is generated from those values.

## Running it

    stet build
    FORECASTERS=ann:0123456789abcdef0123456789abcdef tmp/main --listen 127.0.0.1:7300 --config norway.json

`FORECASTERS` has comma-separated `name:token` pairs. Make each real token from 16 random bytes.
Values and bulletins are saved in the folder that `DATA` names, or else in `data`. The connection
isn't encrypted, so reach it from another machine through a tunnel.

Connect with any line client, such as `nc 127.0.0.1 7300`, and send:

    LOGIN 0123456789abcdef0123456789abcdef
    SELECT all now +24
    SET wind sw 8 waves 2 vis 20000
    SELECT 11-17 +6 +24
    SET wind nw 17 waves 4.5
    PROOF +24

At a quarter past two on 7 January 2027, the proof reads:

      COASTAL FORECAST 1
      Valid Thu 2027-01-07 14:00 until Fri 2027-01-08 14:00 UTC.

      Swedish border to Stad
        Thu 14-Fri 14: Wind southwest 8 m/s. Waves 2 m. Visibility good, 20 km.

      Stad to Røst
        Thu 14-20: Wind southwest 8 m/s. Waves 2 m. Visibility good, 20 km.
        Thu 20-Fri 14: WARNING: gale. Wind veering northwest, increasing 17 m/s. Waves building 4.5 m.

      Røst to Russian border
        Thu 14-Fri 14: Wind southwest 8 m/s. Waves 2 m. Visibility good, 20 km.
    OK proof: APPROVE issues it, and SET goes back to editing

Issue it, raise the wind on two stretches, and issue an amendment for just those:

    APPROVE
    SELECT 11-12 +6 +9
    SET wind nw 25
    CHECK
    PROOF
    APPROVE

## Commands

| Command | What it does |
|-|-|
| `LOGIN TOKEN` | Signs in. It has to come first. |
| `COAST` | Lists the stretches and their numbers. |
| `SELECT all\|N\|N-M FROM UNTIL` | Selects stretches, and the hours from FROM up to UNTIL. |
| `SET [wind DIR M/S] [waves M] [vis M]` | Sets the selection's values, and says if an amendment is due. |
| `SHOW` | Lists the selection's values. |
| `PROOF UNTIL` | Enters proof mode with a full bulletin, from now until that hour. |
| `CHECK` | Lists the stretches that need an amendment, and why. |
| `PROOF` | Enters proof mode with that amendment. |
| `APPROVE` | Issues the proof. |
| `BULLETIN [NUMBER]` | Reads an issued bulletin, or the latest. |
| `HELP`, `QUIT` | List the commands, and leave. |

An hour is `now`, `+6` or `2027-01-07T18`, in UTC, and at most a week ahead. A wind is `225 12`,
`sw 12` or `calm`, up to 99 m/s. Waves go up to 40 m, in tenths, and visibility up to 100000 m.
Visibility is very poor up to 1 km, poor up to 4 km, moderate up to 10 km, and good beyond that.

A reply is any number of indented or empty lines, and then one that begins with `OK` or `ERR word:`.
After `ERR`, no value has changed and nothing was issued, except that after `ERR unsure` it may have.

## The config file

See norway.json. Directions are in degrees, speeds in m/s, and waves and visibility in metres.

- `coast.points` names places in order along the coast. A stretch lies between each and the next,
  and there can be 100 stretches.
- `warnings` gives each warning's name, and its threshold of `wind`, `waves` or `visibility`.
- `merge_within` says how far apart values may be, and still be described together.
- `amend_at` says how large a change needs an amendment. A shift of direction counts if the wind
  reaches `direction_from_speed` before or after it, and visibility counts if it crosses one of
  `visibility_steps`. Gaining or losing a warning always counts.

## What's proved

- Merging puts each stretch that it's given in exactly one area, and each hour in exactly one of
  that area's periods.
- Every value lies within its period's ranges, and a period has a warning exactly when each of its
  values reaches that threshold.
- A wind shift is the shortest turn between two directions.
- Given two ranges, a change is classed as a rise or a fall exactly when every value in the later
  one is above, or below, every value in the earlier one. It's classed as a veer or a back exactly
  when every shift between them goes that way, by more than 0° and less than half a turn.
- Given the issued and the working values, a stretch is picked for an amendment exactly when one of
  its hours has changed by a threshold, or has gained or lost a warning. Once those stretches are
  replaced, every warning is up to date.
- An approval that succeeds stores exactly the text of its proof, and one that's refused changes
  nothing. This takes the store's tables on trust.

## What's only tested

- The wording, including that the areas, hours, ranges and warnings reach the text intact. Random
  bulletins and amendments are read back from their words and compared with a model.
- That a trend gets the right word, and is judged from the right two periods, with ranges no wider
  than their values. The model compares each such word with every pair of values in those periods.
- That matching neighbors do get joined, within the tolerances, and that the right values and hours
  are handed to the merge and the comparison.
- Which values count as reaching a threshold, at its exact edge.
- Parsing, sign-in, proof mode, and forecasters who edit or approve at the same time.
- That confirmed edits and approvals survive crashes, power failures and a bad disk.
- The largest forecast, which is 100 stretches for a week with nothing to merge.
