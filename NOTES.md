# Notes

## Open questions about the spec
- **What should SET say of a warning while a gap stops the comparison?** Rule 10 calls for more than
  the `gap` line, so it adds `unchecked: gale may need an amendment, so fill the gap and CHECK`. The
  owner hasn't given those words. It takes an edit on a clock that was over a week fast.

## Rules that must always hold
1. A full bulletin tells me about every stretch and every hour exactly once.
2. Merging never hides a value that reaches a warning threshold. The warning is given for that
   stretch and hour, and the value lies within the range that is printed.
3. A wind shift is measured the short way around the compass. From 350° to 10° is a veer of 20°.
4. A stretch needs an amendment exactly when it has moved by a threshold from what was last issued
   for it, or has gained or lost a warning. Small edits can't add up unnoticed.
5. What is issued is word for word what its approver saw in proof, and is issued only once. It's
   never changed afterward.
6. An edit or an approval that was confirmed is never lost.
7. A bulletin names a trend only if it is true of every stretch and hour in the two periods.
8. Where it is true of them all, an element that is mentioned gets its trend, and not "becoming".
9. While the clock runs forward, an hour that has been forecast stays covered by the bulletin in
   force until that hour is over.
10. Whenever I enter a value that reaches a warning which no bulletin gives for that stretch and
    hour, the reply to that SET tells me that something needs issuing.

## Other rules
The owner has decided these:
- Conditions "match" when they lie within supplied tolerances of each other, are in the same class
  of visibility, and reach the same warnings. The bulletin then gives their range.
- The operator supplies the stretches and the thresholds, in a file that is read at startup. The
  sample's places and numbers are plausible, but aren't any weather service's own.
- Any forecaster who has a token may edit and approve, even their own edits, and may send PROOF and
  APPROVE together.
- An approved bulletin is saved, and can be read at the console. Nothing broadcasts it.
- A week is enough to allow for a fast clock.
- Forecasts of the largest size aren't routine, so kept bulletins are held in memory. README.md tells
  the operator how much they can take.

The rest:
- A value reaches a warning's threshold when it equals it, and visibility reaches one by falling.
- A calm has no direction. It's never merged with a wind, and a speed of 0 is a calm.
- "Increasing", "building" and "improving" mean that every later value is above every earlier one,
  and "decreasing", "subsiding" and "deteriorating" that it is below.
- "Veering" means that every later direction is clockwise of every earlier one, the short way round,
  and "backing" that it is anticlockwise. That goes by the degrees entered, not the printed points.
- Ranges that share even one value, and a shift of exactly half a turn, get "becoming". A wind that
  gives way to a calm, or follows one, is "falling calm" or "rising" instead.
- A bulletin gives directions as the nearest of sixteen points, and every other value exactly. A
  period that would read the same as the one before it says "Little change."
- A full bulletin always begins at the current hour, and is refused while any value is missing.
- Proof mode ends at APPROVE, at SET, and at any command that gets ERR.
- A SELECT that gets ERR leaves nothing selected, and so does an unknown command, which may be a
  misspelled one. Any other command that gets ERR leaves the selection as it was.
- An approval is refused if the bulletin would now read differently. That includes a new hour
  having begun, and someone else having issued one.
- The latest 1,000 bulletins are kept.
- A full bulletin replaces all earlier ones. One that would end before the latest full one gets
  `ERR short`, at PROOF or at APPROVE, even if the coast or the warnings have changed. The reply has
  that full bulletin's number. It comes after `past` and `far`, and before `gap` and `stale`.
- A full bulletin may be of any length once the latest has ended, or if the clock has been put back
  to before the first hour of the latest bulletin, which may be an amendment.
- An amendment restates each stretch that needs it, from the current hour to the full bulletin's
  end. Hours that are over, or lie past that end, never call for one.
- A change is measured from the value that the stretch had when it was issued, and not from the
  range or the compass point that was printed.
- If the coast or the warnings have been changed since the full bulletin, it can't be amended. Nor
  can it if the clock has been put back to before the latest bulletin's first hour. Either way, each
  SET asks for a full bulletin.
- If a SET's own values reach a warning, and it set an hour past the latest bulletin's end or none
  has been issued, its reply has an `uncovered` line. That names all the warnings that those values
  reach, in the config's order, and the first such hour. It follows the reminder of an amendment,
  and is left out after `outdated` or `early`.
- While a value is missing from the hours of the bulletin in force, SET can't tell what needs an
  amendment, and names the gap. If its values reach a warning, an `unchecked` line then says that
  one may be needed, unless there's an `uncovered` line.
- Hours that pass after they were selected drop out of the selection, and the reply to SET says
  which were set. Where two forecasters set the same value, the later one stands.
- Values are kept for a week after their hour, in case the clock is fast. An edit drops its
  stretches' older ones, so one that's made while the clock is over a week fast loses values.
- Values belong to a stretch's two points, so they stay with it if the coast is changed elsewhere.
- A first line that isn't a valid LOGIN closes the connection. So does a line of over 1,024 bytes,
  and silence for a minute before LOGIN or for 12 hours after it.
