# Notes

## Open questions
SPEC.md is a brief, so these were decided here. Where it could be read two ways, the reading that
protects the stream was chosen.

1. **Do overlapping disturbances add up?** They do, up to a fully cleared cell. Taking only the
   largest would count less.
2. **Must a road fit the caps too?** It must, since SPEC.md excuses only fires.
3. **Which years are projected?** The harvest's own year and every later one, without end. A basin
   that is over its cap in one of them refuses the harvest, even if the harvest adds nothing that
   year, as with salvage on burned ground.
4. **Is a stream with no cap unlimited?** It is, so the council should set its caps before
   foresters start.
5. **What happens to approved work after a fire, a lower cap or a new protected area?** It keeps its
   room and is shown as on hold. People decide what to revise or withdraw.

Questions 6 to 14 are settled, below.

15. **Should an admin's unused invitations end when they're removed?** They don't, since the people
    who were invited would lose their codes too. But the admin may have kept a code, and could join
    with it. So README.md's steps end with checking the list of people, and replacing those codes.

### Settled by the owner
6. **A table has to begin above 1,** which rules out fractions. One that's already saved applies
   until it's replaced.
7. **Ecologists are trusted with the map,** and the council doesn't confirm it.
8. **Two plans may share cells in one year.** Neighboring stands share their edge cells, and
   counting both errs toward the stream.
9. **A fire that runs off the grid is refused whole,** since its cells may belong to another grid.
   The refusal names a cell.
10. **No account is limited.** If there are too many plans to project, `?status=planned` is the way
    back (README.md, Sizes).
11. **The largest grid may need 4 GB,** since a withdrawal rewrites the plan's cells.
12. **A server that's restarted when it's already full may need more than 4 GB,** since the records
    take a little more memory once they're read back.
13. **A suggestion that's too large for the server may be refused,** so long as nothing is saved
    (README.md, Sizes).
14. **A contractor's or the admin's search never matches a reason,** since guesses could spell one
    out. They find areas by the names of streams alone.

## Rules that must always hold
1. No harvest or road is approved unless every capped basin downstream of it stays within its cap,
   in that year and every later one.
2. A cell never counts as more than fully cleared, however many disturbances overlap on it.
3. The answer can be relied on: the room it gives is really there, and the year it gives is the
   first that fits.
4. No harvest or road is approved in a protected area.
5. A fire is recorded even when it breaks a cap.
6. A contractor is never shown why an area is protected.
7. Only the council changes caps and protected areas, and only ecologists change the grid and the
   regrowth tables.
8. Work is only shown as `approved` while it's clear of the protected areas, still on the map, and
   within every cap downstream in its year and every later one.
9. A table that's written in fractions is never accepted.
10. However much is on record, every plan that still stands can be found, and withdrawn by a role
    that may withdraw it. On the largest grid, that takes a server with 4 GB, or more if it's
    restarted when it's already full.
11. A revision happens whole or not at all. If it's refused, every plan keeps its room. If it's
    accepted, each new version is `approved`, and no plan that was `approved` goes on hold.
12. If nothing has changed meanwhile, suggested changes are accepted, and leave on hold just the
    plans that the suggestion named. If they're too large for the server, they may be refused, and
    then nothing is saved.
13. A search of the protected areas only leaves rows out. Each row that it gives is just as in that
    person's full list, in the same order, and comes once.
14. No fire or past work is recorded for a year before 1800. Any that's already saved stays, and can
    be withdrawn.
15. A removed admin can do nothing more, and no admin can remove or demote a later one, or
    themselves. The accounts and invitations that they made stay (question 15).
16. A stream that keeps its name never leaves a capped basin unless the ecologist says that's meant.
17. By README.md's steps, a backup that's cut short is never used.

## Other rules that a user would notice
- All cells have the same area, and a basin is only the land that's on the grid.
- A basin may be exactly at its cap. Nothing is rounded, except that `open_percent` is rounded up.
- A regrowth table may never rise. Until the tables are supplied, nothing regrows.
- New tables or a new map apply to everything on record, and not only to what comes later.
- Work may be proposed from this year to 100 years ahead. The year changes at midnight UTC.
- The search for a first year goes forward from the year asked for. To find the earliest of all,
  ask for this year.
- Approved work takes its room at once, first come, first served, and counts as done in its year
  unless it's withdrawn.
- A forester may withdraw anyone's plan until its year begins. After that the ground may really be
  open, so only an ecologist may, and the same goes for a fire or past work.
- A revision with several faults is refused for the role first, then for the form of any change or
  an id that's named twice, and then for the first change that can't be made. As on other routes, a
  body that can't be read gets 400 before any of those.
- A null in a change isn't the same as leaving the field out, and gets 400.
- A new version may have the year and the cells of the old one, or be moved to an earlier year. The
  cells that it keeps have to feed a stream, just as new ones do.
- A revision's forester is recorded as withdrawing each old version and proposing each new one.
- Fires and past work may be of any year from 1800 to this one, and are recorded whatever the caps
  and the protected areas say.
- Proposed cells have to feed a stream. Other cells only have to be inside the grid.
- A cap belongs to its stream's name. A map that leaves out a capped stream is refused, as is one
  whose streams flow in a circle or that has a basin with no land.
- A stream's name has to be safe in a URL, so it can't have a part that's `.` or `..`, as in `a/..`
  or `a;.`, even if that's escaped.
- Records keep their rows and columns when the map changes. A cell that no longer feeds a stream
  counts toward no basin.
- Contractors may read everything but the reasons and the list of people, and change no records.
- A search finds an area if its text is in the reason that the caller is shown, or in the name of a
  stream that one of its cells feeds directly, on the map as it is now. Only A to Z match in either
  case. An area that's wholly off the map is found by its reason alone.
- The admin manages accounts, and otherwise sees what a contractor does. But they can give anyone
  any role, so they have to be trusted with the reasons too.
- Inviting a name that hasn't joined yet, in any letter case, replaces its code and its role.
- Someone who forgets their password is removed and invited again. What they recorded stays.
