# Notes

## Rules that must always hold
The top of src/main.stet says what enforces each.

1. No harvest or road is approved unless it's clear of the protected areas, and every capped basin
   downstream of it stays within its cap, in that year and every later one.
2. Work is only shown as `approved` while it still meets rule 1, and is still on the map.
3. A cell never counts as more than fully cleared, however many disturbances overlap on it.
4. The answer can be relied on: the room it gives is really there, and the year it gives is the
   first that fits.
5. A fire or past work is recorded whatever the caps and the protected areas say, but only for a
   year from 1800 to this one. An earlier one that's already saved stays, and can be withdrawn.
6. A contractor is never shown why an area is protected, and their search never matches a reason.
7. Only the council changes caps and protected areas, and only ecologists change the grid and the
   regrowth tables.
8. A table that's written in fractions is never accepted.
9. However much is on record, every plan that still stands can be found, and withdrawn by a role
   that may withdraw it. On the largest grid, that takes a server with 4 GB, or more if it's
   restarted when it's already full.
10. A revision happens whole or not at all. If it's refused, every plan keeps its room. If it's
    accepted, each new version is `approved`, and no plan that was `approved` goes on hold.
11. If nothing has changed meanwhile, suggested changes are accepted, and leave on hold just the
    plans that the suggestion named. If they're too large for the server, they may be refused, and
    then nothing is saved.
12. A search of the protected areas only leaves rows out. Each row that it gives is just as in that
    person's full list, in the same order, and comes once.
13. A removed admin can do nothing more, and no admin can remove or demote a later one, or
    themselves. The accounts that they made stay, and their unused invitations work until they're
    replaced or expire.
14. A stream that keeps its name never leaves a capped basin unless the ecologist says that's meant.
15. By README.md's steps, a backup that's cut short is never used.

## Other rules that a user would notice
Neither SPEC.md nor README.md gives these.

### Maps, tables and caps
- Ecologists are trusted with the map, and the council doesn't confirm it.
- A basin is only the land that's on the grid.
- A basin may be exactly at its cap. Nothing is rounded, except that `open_percent` is rounded up.
- A cap belongs to its stream's name. A map that leaves out a capped stream is refused, as is one
  whose streams flow in a circle or that has a basin with no land.
- A stream's name has to be safe in a URL, so it can't have a part that's `.` or `..`, as in `a/..`
  or `a;.`, even if that's escaped.
- A regrowth table may never rise. Until the tables are supplied, nothing regrows.
- New tables or a new map apply to everything on record, and not only to what comes later. Records
  keep their rows and columns, and a cell that no longer feeds a stream counts toward no basin.

### Plans and records
- Work may be proposed from this year to 100 years ahead.
- A basin that's over its cap in the work's year or a later one refuses the work, even if the work
  adds nothing that year, as with salvage on burned ground.
- The search for a first year goes forward from the year asked for. To find the earliest of all,
  ask for this year.
- Approved work takes its room at once, first come, first served.
- Two plans may share cells in one year, as neighboring stands do, and both count.
- Proposed cells have to feed a stream, and so do those that a revised plan keeps. Other cells only
  have to be inside the grid. A fire that runs off it is refused whole, since its cells may belong
  to another grid, and the refusal names a cell.
- A protected area that's wholly off the map is found by its reason alone.

### Revisions
- A revision with several faults is refused for the role first, then for the form of any change or
  an id that's named twice, and then for the first change that can't be made. As on other routes, a
  body that can't be read gets 400 before any of those.
- A null in a change isn't the same as leaving the field out, and gets 400.
- A new version may have the year and the cells of the old one, or be moved to an earlier year.
- A revision's forester is recorded as withdrawing each old version and proposing each new one.

### People
- Contractors may read everything but the reasons and the list of people, and change no records.
  The admin manages accounts, and otherwise sees what a contractor does.
- No account is limited in how much it may record.
- Inviting a name that hasn't joined yet, in any letter case, replaces its code and its role.
- Someone who forgets their password is removed and invited again. What they recorded stays.
