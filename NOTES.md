# Notes

## Rules that must always hold
1. A full bulletin tells me about every stretch and every hour exactly once.
2. Merging never hides a value that reaches a warning threshold. The warning is given for that
   stretch and hour, and the value lies within the range that is printed.
3. A wind shift is measured the short way around the compass. From 350° to 10° is a veer of 20°.
4. An element that a period mentions gets a trend, and not "becoming", exactly when that trend is
   true of every stretch and hour in the two periods.
5. No label can be mistaken for other hours of the week ahead, or for those that have gone by today.
6. A stretch needs an amendment exactly when it has moved by a threshold from what was last issued
   for it, or has gained or lost a warning. Small edits can't add up unnoticed, and CHECK never says
   that a warning is lost where the values still reach it.
7. What is issued is word for word what its approver saw in proof, and is issued only once. It's
   never changed afterward.
8. An edit or an approval that was confirmed is never lost, with one exception. A stretch that was
   off the coast when a bulletin was issued, even an amendment, has no values until they're entered
   again. A restart, an edit or a refused approval discards none of them.
9. While the clock runs forward, an hour that has been forecast stays covered by the bulletin in
   force until that hour is over.
10. Whenever I enter a value that reaches a warning which no bulletin gives for that stretch and
    hour, the reply to that SET tells me that something needs issuing.
11. No confirmed SET takes away an unissued warning without saying so in its reply.
12. An issued warning stays in force until its hour is over, unless a bulletin has a CANCELLED line
    for it that takes in that stretch and hour, or replaces all earlier warnings.
13. A bulletin's block takes in every warning that it leaves in force, and cancels none of them.
14. No bulletin has more CANCELLED lines than it would take to list its losses exactly, as UNISSUED
    lines are listed.

## Other rules

### Sessions
- A first line that isn't a valid LOGIN closes the connection. So does a line of over 1,024 bytes,
  and silence for a minute before LOGIN or for 12 hours after it.
- Any forecaster who has a token may edit and approve, even their own edits, and may send PROOF and
  APPROVE together.
- Proof mode ends at APPROVE, at SET, and at any command that gets ERR.
- Any unknown command counts as a misspelled SELECT, and leaves nothing selected. A command other
  than those or SELECT leaves the selection as it was, even if it gets ERR.

### Values
- A calm has no direction. It's never merged with a wind, and a speed of 0 is a calm.
- A value reaches a warning's threshold when it equals it, and visibility reaches one by falling.
- Hours that pass after they were selected drop out of the selection, and the reply to SET says
  which were set.
- Values belong to a stretch's two points, in their order, so they stay with it if the coast is
  changed elsewhere.
- Values are kept for a week after their hour, in case the clock is fast. An edit drops its
  stretches' older ones, so one that's made while the clock is over a week fast loses values. They
  get no OVERWRITTEN line, since by that clock their hours are over.

### A bulletin's words
- Conditions "match" when they lie within supplied tolerances of each other, are in the same class
  of visibility, and reach the same thresholds. The bulletin then gives their range.
- A bulletin gives directions as the nearest of sixteen points, and every other value exactly. A
  period that would read the same as the one before it says "Little change."
- "Increasing", "building" and "improving" mean that every later value is above every earlier one,
  and "decreasing", "subsiding" and "deteriorating" that it is below.
- "Veering" means that every later direction is clockwise of every earlier one, the short way round,
  and "backing" that it is anticlockwise. That goes by the degrees entered, not the printed points.
- Ranges that share even one value, and a shift of exactly half a turn, get "becoming". A wind that
  gives way to a calm, or follows one, is "falling calm" or "rising" instead.

### Issuing and amending
- An approval is refused as `stale` once a new hour has begun, or someone else has issued a
  bulletin, since either changes its text.
- A full bulletin replaces all earlier ones. One that would end before the latest full one gets
  `ERR short`, at PROOF or at APPROVE, even if the coast or the warnings have changed. The reply has
  that full bulletin's number. It comes after `past` and `far`, and before `gap` and `stale`.
- A full bulletin may be of any length once the latest has ended, or if the clock has been put back
  to before the first hour of the latest bulletin, which may be an amendment.
- An amendment restates each stretch that needs it, from the current hour to the full bulletin's
  end. Hours that are over, or lie past that end, never call for one.
- A change is measured from the value that the stretch had when it was issued, and not from the
  range or the compass point that was printed.
- Reaching one of a warning's thresholds in place of another needs no amendment by itself.
- If the coast or the warnings have been changed since the full bulletin, even just in their order,
  it's `outdated` and can't be amended. Nor can it if the clock has been put back to before the
  latest bulletin's first hour, which is `early`. Either way, each SET asks for a full bulletin.
- An approved bulletin is saved, and can be read at the console. Nothing broadcasts it.

### SET's reply
- If a SET's own values reach a warning, and it set an hour past the latest bulletin's end or none
  has been issued, its reply has an `uncovered` line. That names all the warnings that those values
  reach, in the config's order, and the first such hour. It follows the reminder of an amendment,
  and is left out after `outdated` or `early`.
- While a value is missing from the hours of the bulletin in force, SET can't tell what needs an
  amendment, and names the gap. If its values reach a warning, an `unchecked` line then says that
  one may be needed, unless there's an `uncovered` line.
- OVERWRITTEN lines go by the hour, the values and the bulletins at the moment of the edit. The lines
  before them go by those once it has been saved.

### Lines about warnings
- A bulletin that was saved without a block still puts its warnings in force.
- A WARNING line runs from the first hour that has the warning through the last. It ends with its
  bulletin, even if the values reach the warning for longer.
- CANCELLED lines follow the WARNING lines, and never say `in part`. Each warning stands alone, and
  a loss counts only in the bulletin that makes it. A warning that the same bulletin brings in stops
  a run from being summed up, just as one that stays in force does.
- An UNISSUED line lists its spans of hours, and neighbors share one only if they have the very same
  hours.
- Lines of each kind go in the config's order of warnings, and then along the coast.
- WARNINGS never says NEW or `No warnings.` It gets `outdated` and `early` as CHECK does, and never
  `gap`.
