# Reviews

## 2027-01-07, at 6b74c7c

**No bug found.**

### What was tried
On the built server, over sockets, except that the clock was moved in a simulation:
- 2,653 bulletins, 1,815 of them amendments, under 250 random configs and across kills. A separate
  model checked the coverage, ranges, trends and warnings in their words, each block, the stretches
  that CHECK picks, and WARNINGS. It included shifts across north and values at the thresholds.
- Odd numbers, dates, bytes and configs, a line cut off by a disconnect, and the week's last hour.
- Strangers, a repeated APPROVE, six forecasters who edit and approve at once, a second server on
  the same data, a damaged data file, and 1,003 bulletins followed by a restart.
- 100 stretches for a week with nothing to merge, also with too little memory.

### For the owner to decide
An owner could fairly accept each of these, but each could hurt a user. They begin with the sample
config and `wind sw 8 waves 2 vis 20000` everywhere, unless they say otherwise.

1. **A front that's only delayed takes more lines than the ticket complained of.** This is the open
   question in NOTES.md. On each stretch N from 4 to 21, set `wind nw 26 waves 8` from +N to +(N+6),
   and issue. Move it all an hour later, and the amendment has 54 CANCELLED lines. Call it off
   instead, but for one hour of gale on stretch 12, and the gale alone takes 18. Is that acceptable,
   or should there be a wording for "cancelled, except as warned above"?
2. **After a change to the config, a storm can go without a CANCELLED line.** Issue a storm, and
   restart with the same four warnings in another order, or with a point added past the coast's end.
   WARNINGS gets `ERR outdated`, so it can't show the storm. Lower the wind, and the next bulletin
   says only `No warnings.` and `This bulletin replaces all earlier warnings.` Should unchanged
   stretches and warnings still be compared?
3. **A clock that's put back a few minutes lets a short bulletin withdraw a storm.** Just after
   07:00, issue a bulletin until 18:00 with a storm at 13-17. Put the clock back five minutes, and
   `PROOF +1` and `APPROVE` succeed, with `No warnings.` From 07:00, no bulletin is in force, and the
   storm is UNISSUED. Should `ERR short` still apply when the clock is so little behind?
4. **Once memory is full, no warning can be issued, and the reply says to try again.** With
   `STET_MEMORY=200M` and the largest forecast, every APPROVE after bulletin 57 got `ERR unsaved:
   nothing was saved, so try again`, even after a restart. README.md gives the limit, but only the
   log gives the cause, and no command frees room. Should old bulletins give way to a new one?
5. **A data file that's cut short loses confirmed bulletins, and only the log says so.** Issue a
   bulletin and a storm amendment, kill the server, and cut the last 300 bytes of data from
   `data/state.1`, as a bad copy might. The store takes that for an unfinished write, and the server
   starts with bulletin 1 as its latest. An emptied file, or a flipped bit in the middle, does stop
   it. README.md says nothing of backups. Should it?
6. **Outside the block and WARNINGS, warnings that share a name are still two.** Add a second "gale"
   at waves of 5 m, and issue `wind sw 17 waves 6`. The period reads `WARNING: gale. WARNING: gale.`
   After `SET waves 4.9`, CHECK says `loses gale warning`, though the gale stays in force and the
   amendment cancels nothing. Should they be one warning there too?
7. **A label has no date, so next week's hours can read as today's.** At 21:00 on a Thursday, a storm
   from +160 to +168 is `Thu 13-21`, which sounds like one that has just ended. The block and
   WARNINGS give it just so. Should such a label have its date?

An edit that's made while the clock is 200 hours fast does erase that stretch's forecast, as NOTES.md
says. The owner has already accepted that.
