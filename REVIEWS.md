# Reviews

The owner has answered cases 1 to 11 below, in the ticket "Two vanishing storms, and three
misreadings". It asks for changes in 6, 7, 8 and 9, and settles the others as built.

## 2027-01-07, at 6b74c7c

**No bug found.**

### What was tried
On the built server, over sockets, except that the clock was moved in a simulation:
- 2,653 bulletins, 1,815 of them amendments, under 250 random configs and across kills. A separate
  model checked the coverage, ranges, trends and warnings in their words, each block, the stretches
  that CHECK picks, and WARNINGS. It included shifts across north and values at the thresholds.
- Odd numbers, dates, bytes and configs, a line cut off by a disconnect, and the week's last hour.
- Strangers, a repeated APPROVE, six forecasters who edit and approve at once, a second server on
  the same data, a damaged data file, and 1,003 bulletins followed by a restart.
- 100 stretches for a week with nothing to merge, also with too little memory.

### For the owner to decide
An owner could fairly accept each of these, but each could hurt a user. They begin with the sample
config and `wind sw 8 waves 2 vis 20000` everywhere, unless they say otherwise.

1. **A front that's only delayed takes more lines than the ticket complained of.** This is the open
   question in NOTES.md. On each stretch N from 4 to 21, set `wind nw 26 waves 8` from +N to +(N+6),
   and issue. Move it all an hour later, and the amendment has 54 CANCELLED lines. Call it off
   instead, but for one hour of gale on stretch 12, and the gale alone takes 18. Is that acceptable,
   or should there be a wording for "cancelled, except as warned above"?
2. **After a change to the config, a storm can go without a CANCELLED line.** Issue a storm, and
   restart with the same four warnings in another order, or with a point added past the coast's end.
   WARNINGS gets `ERR outdated`, so it can't show the storm. Lower the wind, and the next bulletin
   says only `No warnings.` and `This bulletin replaces all earlier warnings.` Should unchanged
   stretches and warnings still be compared?
3. **A clock that's put back a few minutes lets a short bulletin withdraw a storm.** Just after
   07:00, issue a bulletin until 18:00 with a storm at 13-17. Put the clock back five minutes, and
   `PROOF +1` and `APPROVE` succeed, with `No warnings.` From 07:00, no bulletin is in force, and the
   storm is UNISSUED. Should `ERR short` still apply when the clock is so little behind?
4. **Once memory is full, no warning can be issued, and the reply says to try again.** With
   `STET_MEMORY=200M` and the largest forecast, every APPROVE after bulletin 57 got `ERR unsaved:
   nothing was saved, so try again`, even after a restart. README.md gives the limit, but only the
   log gives the cause, and no command frees room. Should old bulletins give way to a new one?
5. **A data file that's cut short loses confirmed bulletins, and only the log says so.** Issue a
   bulletin and a storm amendment, kill the server, and cut the last 300 bytes of data from
   `data/state.1`, as a bad copy might. The store takes that for an unfinished write, and the server
   starts with bulletin 1 as its latest. An emptied file, or a flipped bit in the middle, does stop
   it. README.md says nothing of backups. Should it?
6. **Outside the block and WARNINGS, warnings that share a name are still two.** Add a second "gale"
   at waves of 5 m, and issue `wind sw 17 waves 6`. The period reads `WARNING: gale. WARNING: gale.`
   After `SET waves 4.9`, CHECK says `loses gale warning`, though the gale stays in force and the
   amendment cancels nothing. Should they be one warning there too?
7. **A label has no date, so next week's hours can read as today's.** At 21:00 on a Thursday, a storm
   from +160 to +168 is `Thu 13-21`, which sounds like one that has just ended. The block and
   WARNINGS give it just so. Should such a label have its date?

An edit that's made while the clock is 200 hours fast does erase that stretch's forecast, as NOTES.md
says. The owner has already accepted that.

## 2027-01-07, at 364ec46

**No bug found.** This review looked where the one above didn't.

### What was tried
All on the built server, over sockets:
- Data carried from the build at aa70340, through ac3c1da, to this one. Old texts stayed as they
  were, and a storm that was issued without a block was cancelled properly.
- 1,500 random bulletins, side by side with ac3c1da, from before cancellations were summed up. Only
  CANCELLED lines differed. There were never more of them, and in 872 bulletins there were fewer.
- The server's own clock, moved across the hour and a bulletin's end between PROOF and APPROVE, onto
  a leap day, back by half a minute, and back to 1970.
- Forty kills and shutdowns while four forecasters edited and one approved, writes that failed and
  then worked again, and a data folder that's reached through a link.
- Data that's removed or replaced while in use. Changes then get ERR. But in the instant after the
  folder is moved, one can still be confirmed, and is saved only in the moved folder. If an older
  copy is written over the open file, changes are still confirmed, and the next start finds the damage.
- Clients that half-close, stop reading, pause for over a minute within a line, or send more after
  QUIT. Also 300 silent strangers, and a real sign-in after 200 wrong tokens.
- A week of SHOW fed back into SET on a new server, places whose names look like replies, a config
  with no warnings, and 60 warnings on the largest forecast, where no command took 0.1 s.

### For the owner to decide
These begin as the cases above do, and carry on their numbers.

8. **Undoing a change to the coast brings back old values, which can withdraw a storm.** Issue, and
   restart with Svinøy added between Stad and Ona. Set `wind nw 26 waves 8 vis 5000` on the two new
   stretches, and issue. Restart without Svinøy, and `PROOF +24` finds no gap. It gives Stad to Ona
   the 8 m/s from before the split, with `No warnings.` and `This bulletin replaces all earlier
   warnings.` Unlike in case 2, nobody lowered the wind, and the storm isn't UNISSUED afterward.
   Should a stretch that comes back need its values entered again?
9. **A routine edit can wipe out a colleague's unissued storm, and neither is told.** Issue for 24
   hours. One forecaster sets `wind nw 26` on `11 +30 +36`. Another then fills in the next day, with
   `wind sw 9 waves 2 vis 20000` on `all now +48`. The reply is a bare OK, and WARNINGS lists
   nothing. NOTES.md says that the later value stands. Should SET say when it removes an unissued
   warning?
10. **A storm that outlasts the bulletin reads as if it ended with it.** At 21:00 on a Thursday, issue
    for 24 hours, set `wind nw 26` on `11 +20 +30`, and amend. The block has `NEW WARNING: storm,
    Stad to Ona, Fri 17-21.`, though it's forecast until Sat 03. SET tells the desk that the rest is
    uncovered, but a listener may take 21:00 for its end. Should the line say that it goes on?
11. **Started from the wrong folder, the server begins again at bulletin 1.** With `DATA` unset, it
    makes a new `data` there. WARNINGS says `no bulletin is in force`, and only the log says why.
    With `DATA_THERE=1`, it refuses to start instead. Should README.md tell the operator to set that?
