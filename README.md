# Coastal Forecast Composer

This is a server for writing marine forecasts. Forecasters connect to its console over TCP, and
enter wind, waves and visibility for stretches of coast and spans of hours. The server joins the
stretches that match, and words them as a short bulletin, which a forecaster reads in proof and
approves. When the values change afterward, it says which stretches need an amendment.

## Issuing a first bulletin

Build the server, and start it with the sample coast and one forecaster, whose name is ann:

    stet build
    FORECASTERS=ann:0123456789abcdef0123456789abcdef tmp/main --listen 127.0.0.1:7300 --config norway.json

In a second terminal, connect with any line client, such as `nc 127.0.0.1 7300`. These lines sign
in, give the whole coast a breeze, add a gale on stretches 11 to 17, and ask for a proof:

    LOGIN 0123456789abcdef0123456789abcdef
    SELECT all now +24
    SET wind sw 8 waves 2 vis 20000
    SELECT 11-17 +6 +24
    SET wind nw 17 waves 4.5
    PROOF +24

Its days and hours follow the clock. At 14:15 UTC on 7 January 2027, the proof reads:

      COASTAL FORECAST 1
      Valid Thu 2027-01-07 14:00 until Fri 2027-01-08 14:00 UTC.

      NEW WARNING: gale, Stad to Røst, Thu 20-Fri 14.

      Swedish border to Stad
        Thu 14-Fri 14: Wind southwest 8 m/s. Waves 2 m. Visibility good, 20 km.

      Stad to Røst
        Thu 14-20: Wind southwest 8 m/s. Waves 2 m. Visibility good, 20 km.
        Thu 20-Fri 14: WARNING: gale. Wind veering northwest, increasing 17 m/s. Waves building 4.5 m.

      Røst to Russian border
        Thu 14-Fri 14: Wind southwest 8 m/s. Waves 2 m. Visibility good, 20 km.
    OK proof: APPROVE issues it, and SET goes back to editing

These lines issue it, raise the wind on two stretches, and issue an amendment for just those:

    APPROVE
    SELECT 11-12 +6 +9
    SET wind nw 25
    CHECK
    PROOF
    APPROVE

The last reply is `OK issued bulletin 2`. Send `BULLETIN` to read it again, and `QUIT` to leave.

## Commands

| Command | What it does |
|-|-|
| `LOGIN TOKEN` | Signs in. It has to come first. |
| `COAST` | Lists the stretches and their numbers. |
| `SELECT all\|N\|N-M FROM UNTIL` | Selects stretches, and the hours from FROM up to UNTIL. |
| `SET [wind DIR M/S] [waves M] [vis M]` | Sets the selection's values, and says if an amendment is due, if they reach a warning that no bulletin covers, or if they overwrite one that's unissued. |
| `SHOW` | Lists the selection's values. |
| `PROOF UNTIL` | Enters proof mode with a full bulletin, from now until that hour. It can't end before the one in force. |
| `CHECK` | Lists the stretches that need an amendment, and why. |
| `PROOF` | Enters proof mode with that amendment. |
| `APPROVE` | Issues the proof. |
| `WARNINGS` | Lists the warnings in force, and those that have been entered for the week ahead but not issued. |
| `BULLETIN [NUMBER]` | Reads an issued bulletin, or the latest. |
| `HELP`, `QUIT` | List the commands, and leave. |

An hour is `now`, `+6` or `2027-01-07T18`, in UTC, and at most a week ahead. A wind is `225 12`,
`sw 12` or `calm`, up to 99 m/s. Waves go up to 40 m, in tenths, and visibility up to 100000 m.
None of them may have a sign or an exponent.
Visibility is very poor up to 1 km, poor up to 4 km, moderate up to 10 km, and good beyond that.

A label such as `Thu 20-Fri 04` is in UTC too, and midnight at its end is hour 24 of the day before.
The day that's seven days after the current one has `next` before it, as in `next Thu 13-21` or
`Thu 22-next Thu 01`. A bulletin keeps the labels that it was issued with.

A reply is any number of indented or empty lines, and then one that begins with `OK` or `ERR word:`.
After `ERR`, no value has changed and nothing was issued, except that after `ERR unsure` it may have.
A SELECT that's refused or misspelled leaves nothing selected.

## Warnings

A warning is *in force* for a stretch and an hour that isn't over, if the latest bulletin to cover
both gives it there. Every bulletin, even an amendment, begins with a block for the whole coast:

    WARNING: gale, Stad to Røst, Thu 20-Fri 14.
    NEW WARNING: storm, Ona to Halten, Thu 22-Fri 04, in part.
    CANCELLED: storm, Stad to Ona, Thu 20-Fri 04.

- A WARNING line sums up an unbroken run of stretches that will have that warning in force. It's
  `in part` unless they all have it throughout, and NEW if any of it wasn't in force before. If
  there are none, the block says `No warnings.`
- A CANCELLED line sums up an unbroken run of stretches that lose a warning, from the first hour
  that's lost through the last. It may take in hours that didn't have the warning.
- It never takes in a warning that stays in force. Where it would, that run's losses are listed
  exactly instead, as in `CANCELLED: storm, Stad to Ona, Thu 20-23, Fri 02-04.` for a storm that's
  still due in between. Neighbors then share a line only if they lose the very same hours.
- If the coast or the warnings have been changed, or the clock has been put back to before the
  latest bulletin, old and new can't be compared. Every WARNING line is then NEW, nothing is
  CANCELLED, and the block ends with `This bulletin replaces all earlier warnings.`

`WARNINGS` gives the WARNING lines for what's in force now. Its UNISSUED lines then give exactly
where a value in the week ahead reaches a warning that isn't in force:

      WARNING: gale, Stad to Røst, Thu 20-Fri 14.
      UNISSUED: storm, Stad to Frøya, Thu 20-23.
    OK warnings at bulletin 1

Where two edits set the same value, the later one stands. If that takes away an unissued warning,
whoever entered it, SET's reply ends with exactly what's gone, grouped like UNISSUED lines:

      OVERWRITTEN: storm, Stad to Frøya, Thu 20-23.
    OK set Stad to Røst, 2027-01-07T20 until 2027-01-08T14

When old and new can't be compared, SET's reply begins with an `outdated` or `early` line, and its
OVERWRITTEN lines count no warning as in force.

## The config file

The server reads this file when it starts. norway.json is a sample, whose places and numbers are
plausible, but aren't any weather service's own. Directions are in degrees, speeds in m/s, and waves
and visibility in metres.

- `coast.points` names places in order along the coast. A stretch lies between each and the next,
  and there can be 100 stretches. Issuing any bulletin, even an amendment, discards the values of
  every stretch that's then off the coast. If nothing was issued in between, a stretch's old values
  come back with it, so starting with the wrong config is harmless.
- `warnings` gives each warning's name, and its threshold of `wind`, `waves` or `visibility`. Those
  that share a name are one warning, which has the place of the first and holds wherever any of them
  is reached. Values on either side of a threshold are never merged, even so.
- `merge_within` says how far apart values may be, and still be described together.
- `amend_at` says how large a change needs an amendment. A shift of direction counts if the wind
  reaches `direction_from_speed` before or after it, and visibility counts if it crosses one of
  `visibility_steps`. Gaining or losing a warning always counts.

## Operating the server

`FORECASTERS` has comma-separated `name:token` pairs. Make each real token from 16 random bytes. The
connection isn't encrypted, so reach it from another machine through a tunnel.

### The data folder

Values and bulletins are saved in the folder that `DATA` names, or else in `data`.

- **Back up the data folder,** for instance by copying all of it while the server is stopped. A data
  file that's cut short loses the latest bulletins. The server still starts, and only its log, on
  standard error, says so.
- **Set `DATA_THERE=1` after the first start,** so that a wrong folder is refused. Without it, the
  server takes a missing or empty folder for a fresh start, with no warnings in force.
- **After upgrading, issue a bulletin before you undo an earlier split of a stretch.** Older builds
  kept the values of stretches that were off the coast when they issued a bulletin. Those stay until
  the next one, and would otherwise come back with their stretch.

### Memory

The latest 1,000 bulletins are kept in memory, and take about as much as their texts, and as much
again on disk. This is the whole server's memory, as measured with 1,000 kept:

| Forecast | One bulletin | The server |
|-|-|-|
| The sample coast for 24 hours, in 27 areas | 6 KB | 12 MB |
| The sample coast for a week, with nothing to merge | 0.7 MB | 750 MB |
| 100 stretches for a week, with nothing to merge | 2.4 MB | 2.3 GB |

Warnings are repeated on each line, so many of them, or long names, take the last row past 3 GB. At
that size, each further warning with a 40-byte name can add 0.9 GB.

Those bulletins cancel nothing. Cancellations are longest if they can't be summed up. A warning that's
cancelled in every other hour of a week, and is in force in between, can take a line for each
stretch. That adds 27 KB to a bulletin for the sample coast, and 0.1 MB for 100 stretches.

Once three quarters of the memory limit is in use, changes that add data, such as APPROVE, get
`ERR unsaved`. The limit is the machine's or the container's memory, unless you set one, as in
`STET_MEMORY=6G`. Old bulletins don't give way to a new one when memory is full.

Near a small memory limit, APPROVE can close the connection instead of replying `ERR unsaved`. That
has happened at bulletin 42, with `STET_MEMORY=200M` and bulletins of 2.9 MB. Sign in again, and
send `BULLETIN` to see whether it was issued.

## What's proved

`stet prove` shows that the statements in this section hold for every input, in every call that
returns. They take the store's tables and transactions on trust, and "reaches a threshold" is as
`Threshold.applies_to` defines it. They begin once a command has been parsed and the clock has been
read, and stop before its outcome is sent as a reply with OK or ERR. Any edit or approval is also
refused if it can't be saved. The next section says what's only tested.

An *area* is a run of stretches that a bulletin describes together, and a *period* is a run of its
hours. The *baseline* is the values that were last issued, which later edits are measured from.

**A bulletin's text** (src/layout.stet)
- A full bulletin has a paragraph for each area, headed by the names of its two ends, and a line for
  each of its periods, in order. Every stretch of the coast is in exactly one area, and every hour
  in exactly one of that area's periods. An amendment is the same, for just the stretches that are
  due.
- A line's label names its period's hours, and no other hours of today or the week ahead have that
  label.
- The label is followed by exactly the warnings that the period's values reach, each named once and
  in the config's order. So no bulletin is silent about a warning that a value on one of its
  stretches reaches.
- The rest of the line is worded from that period's ranges, which every value lies within, and from
  those of the line before.
- A wind shift is the shortest turn between two directions.
- Given two ranges, a change is classed as a rise or a fall exactly when every value in the later
  one is above, or below, every value in the earlier one. It's classed as a veer or a back exactly
  when every shift between them goes that way, by more than 0° and less than half a turn.

**Edits and approvals** (src/draft.stet, src/amendment.stet, src/comparison.stet, src/composer.stet
and src/issued.stet)
- An edit sets its own elements, stretches and hours, and changes no other value from a week ago
  onward. It's refused only if its hours are over, or reach more than a week ahead.
- A full bulletin is composed from the values as they were entered. It can be composed exactly when
  it ends within the week ahead, none of its values is missing, and it doesn't end before a latest
  bulletin that covers the current hour.
- A stretch is picked for an amendment exactly when, in an hour that's still to come, it has changed
  by a threshold from the stored baseline, or has gained or lost a warning. That's decided from
  every hour between the current one and the bulletin's end, or else the request is refused.
- An hour's reasons for an amendment call a warning lost exactly when the issued values reach one of
  its thresholds and the working values reach none, and gained exactly in the opposite case.
- An approval is accepted exactly when asking for its proof again would give the same text. It
  stores that text under the next number, and the same text can't be issued under another. One
  that's refused changes nothing.
- The baseline that it stores has the values that the text tells of. A stretch that an amendment
  leaves out keeps its issued values. No amendment is left due, and no warning is left outdated.

**The block of warnings, and WARNINGS** (src/warning_lines.stet, src/block.stet and src/chart.stet)

These are about the lines that the program picks. Each one that's picked for a block is proved to be
in the bulletin.
- A bulletin's WARNING lines take in every warning that it leaves in force, and one that wasn't in
  force before is in a NEW line.
- Its CANCELLED lines take in all that was in force and no longer is, and nothing that it leaves in
  force. They name only stretches that lose that warning. Their hours lie between the first and the
  last in which it's lost anywhere on the coast.
- It replaces all earlier warnings, and cancels none, exactly when old and new can't be compared.
- Summing up a warning's losses never takes more lines than listing them as UNISSUED lines are
  listed.
- WARNINGS is refused exactly when old and new can't be compared. Otherwise its WARNING lines take in
  all that's in force. Its UNISSUED lines give exactly the other warnings that values in the week
  ahead reach.

**Every change to the saved data,** including any command that's added later (src/state.stet)
- A bulletin is never edited, and is dropped only once 1,000 later ones have been issued. Their
  numbers rise by one. The baseline moves only when a bulletin is issued. These are also checked at
  run time, where a change that broke one would be refused.
- In a new baseline, each stretch has its working values or those that it had before, and has the
  warnings that its working values call for.
- An hour that the latest bulletin covers stays covered until it's over, unless the clock has been
  put back to before that bulletin's first hour.
- A warning that's in force stays so until its hour is over, unless a new bulletin's text cancels it
  for that stretch, or says that it replaces all earlier warnings. That the cancellation gives the
  right hours is proved of APPROVE, but not of a command that's added later.
- A value may be replaced, but isn't erased until the clock is a week past its hour, unless a
  bulletin is issued while its stretch is off the coast.
- Issuing a bulletin leaves no value on any stretch that's off its coast.

**The console** (src/console.stet, src/reminder.stet and src/talk.stet)
- No command runs until a token has been accepted, and it runs under that token's name. The check
  of the token is the server library's.
- A forecaster can only approve a proof from one of their own session's replies, and a refused
  command ends proof mode.
- If SET's reply is a bare OK, then the stored baseline has each warning that its values reach, for
  every stretch and hour that it set. That leaves out an hour that has ended meanwhile, and a value
  that someone has since brought back within the threshold.
- SET's reply ends with OVERWRITTEN lines for exactly the warnings, stretches and hours in the week
  ahead that were unissued just before its edit, and that the values no longer reach.
- SET and APPROVE succeed only once the store has said that their change is saved.

## What's only tested

`stet test --scripts` checks the things in this section on chosen and random inputs. No proof covers
them.

**A bulletin's text.** Random edits and approvals are played under random coasts, warnings,
tolerances and thresholds, from any hour of the day and for up to a week. Each bulletin is read back
from its words, and compared with a model (src/bulletin.tests).
- The ranges are printed truly, are no wider than their values, and are left out only when they read
  as before. The line that says when the bulletin is valid has the right dates.
- A trend gets the right word. The model compares it with every pair of values in its periods.
- What's merged is within the tolerances, and matching neighbors do get joined.
- The block has no stray or repeated line, such as one that wrongly cancels or replaces a warning.
  Its lines have the right words, order and grouping, and are no wider than they have to be.
- A WARNING line is NEW or `in part` just when it should be, and cancellations are summed up
  wherever they can be.

**The console's replies.** The whole server is run on a simulated network, disk and clock
(src/scenes and src/main.tests).
- SET's reminders have the right words, and go by the clock and the saved data after the edit. Its
  OVERWRITTEN lines are grouped and ordered rightly.
- The reply to WARNINGS has the lines that were picked for it, and `ERR short` has the right number
  and hour. These, SET's reply and the block are compared with a model, over random edits,
  bulletins, moves of the clock and changes to the warnings.
- CHECK's reply has the reasons that were found, and SHOW's has the values that were entered.
- SET changes what the latest SELECT named, or nothing if that was mistyped.
- The clock is read rightly, a silent connection is closed, and a bad config is refused.
- Forecasters can edit or approve at the same time.
- Confirmed edits and approvals survive crashes, power failures and a bad disk.

**The rest** have tests of their own.
- Commands are parsed rightly.
- The right values count as reaching a threshold, at its exact edge.
- The built server handles the largest forecast, which is 100 stretches for a week with nothing to
  merge (test/largest.py).
