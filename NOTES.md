# Notes

## Open questions about the spec
- **What about values that were off the coast when an older build issued a bulletin?** The saved data
  doesn't say whether they were entered before that bulletin or after it, and a restart mustn't
  discard any. So they stay until the next bulletin, and rule 15 holds from then on.

## Rules that must always hold
1. A full bulletin tells me about every stretch and every hour exactly once.
2. Merging never hides a value that reaches a warning threshold. The warning is given for that
   stretch and hour, and the value lies within the range that is printed.
3. A wind shift is measured the short way around the compass. From 350° to 10° is a veer of 20°.
4. A stretch needs an amendment exactly when it has moved by a threshold from what was last issued
   for it, or has gained or lost a warning. Small edits can't add up unnoticed.
5. What is issued is word for word what its approver saw in proof, and is issued only once. It's
   never changed afterward.
6. An edit or an approval that was confirmed is never lost, except as rule 15 says.
7. A bulletin names a trend only if it is true of every stretch and hour in the two periods.
8. Where it is true of them all, an element that is mentioned gets its trend, and not "becoming".
9. While the clock runs forward, an hour that has been forecast stays covered by the bulletin in
   force until that hour is over.
10. Whenever I enter a value that reaches a warning which no bulletin gives for that stretch and
    hour, the reply to that SET tells me that something needs issuing.
11. An issued warning stays in force until its hour is over, unless a bulletin says that it's
    cancelled or replaced.
12. A bulletin's block takes in every warning that it leaves in force, and cancels none of them.
13. Every stretch and hour that loses a warning is taken in by a CANCELLED line for it, unless the
    bulletin replaces all earlier warnings.
14. No bulletin has more CANCELLED lines than it would take to list its losses exactly, as UNISSUED
    lines are listed.
15. A stretch that was off the coast when a bulletin was issued, even an amendment, has no values
    until they're entered again. A restart, an edit or a refused approval discards none of them.
16. No confirmed SET takes away an unissued warning without saying so in its reply.
17. No label can be mistaken for other hours of the week ahead, or for those that have gone by today.
18. CHECK never says that a warning is lost where the values still reach it.

## Other rules
The owner has decided these:
- Conditions "match" when they lie within supplied tolerances of each other, are in the same class
  of visibility, and reach the same thresholds. The bulletin then gives their range.
- The operator supplies the stretches and the thresholds, in a file that is read at startup. The
  sample's places and numbers are plausible, but aren't any weather service's own.
- Any forecaster who has a token may edit and approve, even their own edits, and may send PROOF and
  APPROVE together.
- An approved bulletin is saved, and can be read at the console. Nothing broadcasts it.
- A week is enough to allow for a fast clock.
- Forecasts of the largest size aren't routine, so kept bulletins are held in memory. README.md tells
  the operator how much they can take.
- SET's line `unchecked: gale may need an amendment, so fill the gap and CHECK` stays as worded.
- A bulletin that was issued for too long can't be shortened.
- Warnings in the config that share a name are one warning. It's named once, in the place of the
  first, and holds wherever any of its thresholds is reached. So swapping one for another needs no
  amendment by itself.
- Where one CANCELLED line would take in a warning that stays in force, that run of stretches keeps
  its exact lines, however many they are.
- A WARNING line ends with its bulletin, even if the values reach the warning for longer.
- Old bulletins don't give way to a new one when memory is full.

The rest:
- A value reaches a warning's threshold when it equals it, and visibility reaches one by falling.
- A calm has no direction. It's never merged with a wind, and a speed of 0 is a calm.
- "Increasing", "building" and "improving" mean that every later value is above every earlier one,
  and "decreasing", "subsiding" and "deteriorating" that it is below.
- "Veering" means that every later direction is clockwise of every earlier one, the short way round,
  and "backing" that it is anticlockwise. That goes by the degrees entered, not the printed points.
- Ranges that share even one value, and a shift of exactly half a turn, get "becoming". A wind that
  gives way to a calm, or follows one, is "falling calm" or "rising" instead.
- A bulletin gives directions as the nearest of sixteen points, and every other value exactly. A
  period that would read the same as the one before it says "Little change."
- A full bulletin always begins at the current hour, and is refused while any value is missing.
- Proof mode ends at APPROVE, at SET, and at any command that gets ERR.
- A SELECT that gets ERR leaves nothing selected, and so does an unknown command, which may be a
  misspelled one. Any other command that gets ERR leaves the selection as it was.
- An approval is refused if the bulletin would now read differently. That includes a new hour
  having begun, and someone else having issued one.
- The latest 1,000 bulletins are kept.
- A full bulletin replaces all earlier ones. One that would end before the latest full one gets
  `ERR short`, at PROOF or at APPROVE, even if the coast or the warnings have changed. The reply has
  that full bulletin's number. It comes after `past` and `far`, and before `gap` and `stale`.
- A full bulletin may be of any length once the latest has ended, or if the clock has been put back
  to before the first hour of the latest bulletin, which may be an amendment.
- An amendment restates each stretch that needs it, from the current hour to the full bulletin's
  end. Hours that are over, or lie past that end, never call for one.
- A change is measured from the value that the stretch had when it was issued, and not from the
  range or the compass point that was printed.
- If the coast or the warnings have been changed since the full bulletin, it can't be amended. Nor
  can it if the clock has been put back to before the latest bulletin's first hour. Either way, each
  SET asks for a full bulletin.
- If a SET's own values reach a warning, and it set an hour past the latest bulletin's end or none
  has been issued, its reply has an `uncovered` line. That names all the warnings that those values
  reach, in the config's order, and the first such hour. It follows the reminder of an amendment,
  and is left out after `outdated` or `early`.
- While a value is missing from the hours of the bulletin in force, SET can't tell what needs an
  amendment, and names the gap. If its values reach a warning, an `unchecked` line then says that
  one may be needed, unless there's an `uncovered` line.
- A warning is in force for a stretch and hour if the latest bulletin to cover both gives it there,
  even one that was saved without a block. Hours that are over never count, and aren't cancelled.
- Every bulletin has a block of warnings after its "Valid" line, which is part of the proof. Its
  WARNING lines sum up what will be in force on the whole coast, or else it says `No warnings.`
- A warning gets a WARNING line for each unbroken run of stretches that have it at any hour, from the
  first such hour through the last. That ends `, in part` unless they all have it throughout, and
  begins `NEW` if any stretch and hour that has it didn't have it in force before.
- CANCELLED lines follow. A warning gets one for each unbroken run of stretches that lose it at any
  hour, from the first such hour through the last, and never with `, in part`. Each warning stands
  alone, and a loss counts only in the bulletin that makes it.
- If that line would take in a stretch and hour where the bulletin leaves the same warning in force,
  old or new, that run alone gets exact lines instead, grouped like UNISSUED ones.
- Lines of each kind go in the config's order of warnings, and then along the coast.
- Where CHECK would get `outdated` or `early`, every WARNING line is NEW, nothing is CANCELLED, and
  the block ends with `This bulletin replaces all earlier warnings.`
- WARNINGS gives the WARNING lines for what's in force, without NEW or `No warnings.` UNISSUED lines
  follow, for exactly where a value in the week ahead reaches a warning that isn't in force. Each
  lists its spans of hours, and neighbors share one only if they have the very same hours. It gets
  `outdated` and `early` as CHECK does, and never `gap`.
- OVERWRITTEN lines go by the hour, the values and the bulletins at the moment of the edit. The lines
  before them go by those once it has been saved.
- Hours that pass after they were selected drop out of the selection, and the reply to SET says
  which were set. Where two forecasters set the same value, the later one stands.
- Values are kept for a week after their hour, in case the clock is fast. An edit drops its
  stretches' older ones, so one that's made while the clock is over a week fast loses values. They
  get no OVERWRITTEN line, since by that clock their hours are over.
- Values belong to a stretch's two points, so they stay with it if the coast is changed elsewhere.
- A first line that isn't a valid LOGIN closes the connection. So does a line of over 1,024 bytes,
  and silence for a minute before LOGIN or for 12 hours after it.
