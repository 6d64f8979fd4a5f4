# Watershed Clearing Cap

This HTTP service protects fishing streams by limiting how much of the land that drains into them
may be open ground at once. It counts harvests, roads and fires less as the forest regrows. A
forester proposes a harvest, and the service answers with the room that's left downstream, or the
first year in which the harvest would fit.

This page covers [using it](#using-it), [its routes](#routes),
[running the server](#running-the-server) and [what's proved](#whats-proved-and-whats-only-tested).
NOTES.md has the rules that must always hold, and some finer ones.

## Terms
- A **cell** is one square of the ecologists' map, which says what stream it feeds. It's written as
  `[row, column]`, counted from 0. All cells have the same area, so areas are given in cells.
- A stream's **basin** is all the cells that feed it, directly or through other streams.
- A **cap** is the percent of a basin that the council lets be open at once. A stream with no cap is
  unlimited, so the council should set its caps before foresters start.
- A **disturbance** is a harvest, a road or a fire. A regrowth table says how open it leaves its
  cells in each year. Disturbances that overlap add up, but never to more than a fully cleared cell.
- A **plan** is a harvest or a road that has been approved for this year or a later one.
- A **hold** is why a plan shouldn't go ahead after all, as when a fire has taken its basin over a
  cap. The plan keeps its room until someone revises or withdraws it.
- A **projection** works out how much of each basin is open, year by year.

## Using it
### Proposing a harvest
Build the server, and start it with its first account:

    stet build
    ADMIN_NAME=admin ADMIN_PASSWORD='a long password' tmp/main

Run this session in another shell. It invites three people, maps a river and its creek, caps the
river at 30%, and proposes two harvests:

```sh
call() { curl -s -X "$2" "127.0.0.1:8080$3" -H "Authorization: Bearer $1" ${4:+--json "$4"}; }
field() { python3 -c "import json, sys; print(json.load(sys.stdin)['$1'])"; }
log_in() {
  curl -s 127.0.0.1:8080/login --json '{"name":"'$1'","password":"a long password"}' | field token
}
hire() {
  code=$(call $admin POST /people '{"name":"'$1'","role":"'$2'"}' | field code)
  curl -s 127.0.0.1:8080/join --json '{"code":"'$code'","password":"a long password"}'
  log_in $1
}
admin=$(log_in admin)
cal=$(hire cal council); eve=$(hire eve ecologist); fay=$(hire fay forester)

call $eve PUT /map '{
  "streams": [{"code":1,"name":"River"}, {"code":2,"name":"Creek","flows_into":"River"}],
  "grid": [[2,2,2,2,2], [1,1,1,1,1]]}'
call $eve PUT /regrowth '{"harvest":[100,60,20,0], "road":[100], "fire":[100,100,50,0]}'
call $cal PUT /caps/River '{"percent":30}'

call $fay POST /proposals '{"year":2050, "cells":[[1,0],[1,1]]}'
# {"id":"…","verdict":"fits","first_year":2050,"basins":[{"stream":"River",…,"room_cells":1.0000}]}
call $fay POST /proposals '{"year":2050, "cells":[[0,0],[0,1]]}'
# {"error":"over_cap","verdict":"over_cap","first_year":2052,"basins":[{…,"room_cells":-1.0000}]}
```

### Reading the answer
River's basin has ten cells, counting Creek's, so three may be open. The first harvest is approved,
and leaves room for one more. The second would be a cell over, so it's refused and nothing is saved.
It would fit in 2052, once the first has partly regrown.

| `verdict` | What it means |
|-|-|
| `fits` | Every capped basin downstream stays within its cap, in the work's year and every later one. |
| `over_cap` | One of them doesn't. `first_year` is the first later year that fits, or null if none does up to 100 years from now. |
| `protected` | The work touches an area that the council has protected, at the `protected_cells`. |

The answer's `basins` are the capped ones downstream, each with the `room_cells` that the work would
leave in its `tightest_year`. `POST /checks` gives the same answer, and saves nothing.

Things can change after an approval, so look at the `status` in `GET /disturbances/:id`. **Crews
should only start work that's `approved`.**

| `status` | What it means |
|-|-|
| `approved` | The plan may go ahead. |
| `on_hold` | It may not. Its `hold` is `over_cap` if a cap downstream is broken in its year or later, `protected` if one of its cells is now protected, or `off_map` if one no longer feeds a stream. |
| `past` | The plan's year is over, and it counts as done. |
| `observed` | It's a fire or past work, which was recorded whatever the caps said. |
| `withdrawn` | It no longer counts. |

`GET /disturbances?status=planned` lists the work that's `approved` or `on_hold`, without saying
which. Each row has the status `planned` and no `hold`, and no other reply shows that status.
**`planned` doesn't clear a crew to start,** since the work may be on hold.

### Replanning after a fire
A fire can put approved plans on hold. They keep their room, and a revision changes several of them
at once without giving it up. This goes on from the session above:

```sh
Y=$(date -u +%Y)
A=$(call $fay POST /proposals '{"year":'$((Y+1))', "cells":[[1,0],[1,1]]}' | field id)
B=$(call $fay POST /proposals '{"year":'$((Y+1))', "cells":[[1,2]]}' | field id)
call $fay POST /fires '{"year":'$Y', "cells":[[0,0],[0,1]]}'

# 1. Find what's on hold, and see which basin is over, when, and by how much.
call $fay GET '/disturbances?status=on_hold'
call $fay GET /disturbances/$A
# {…,"status":"on_hold",…,"basins":[{"stream":"River",…,"tightest_year":Y+1,"room_cells":-2.0000}]}

# 2. Ask for a schedule. This saves nothing. B can stay where it is, once A has moved.
call $fay GET /replan
# {"changes":[{"id":"A","year":Y+3}],"still_on_hold":[]}

# 3. Send those changes, or your own. If one doesn't fit, nothing is saved.
call $fay POST /revisions '{"changes":[{"id":"'$A'", "year":'$((Y+2))'}]}'
# {"error":"over_cap","plan":"A","verdict":"over_cap","first_year":Y+3,"basins":[…]}
call $fay POST /revisions '{"changes":[{"id":"'$A'", "year":'$((Y+3))'}]}'
# {"changes":[{"id":"A","replaced_by":"…"}]}
```

A revision takes off all the plans that it names, and then judges their new versions in the order
sent, each as a proposal that counts those before it. The old versions become `withdrawn`, and show
`replaced_by`. Each new one has **a new id**, which crews will need, and shows `replaces`.

A suggestion takes off every plan for a later year whose hold is `over_cap`, and puts them back by
year and then in the order of the list. First, each that fits in its own year stays there. Then each
of the rest goes to the first later year that fits, or **is to be withdrawn** if there's none, so
read the changes before you send them. They're judged afresh, so after a 409, ask again. If
`changes` is empty, there's nothing to send.

`still_on_hold` has the plans that those changes wouldn't help. One that's `protected` or `off_map`
needs other cells, or to be withdrawn. One whose year has begun can't be revised, and only an
ecologist may withdraw it.

**Deal with `protected` and `off_map` plans before you ask for a suggestion.** Their cells on the
map keep their room, and can push a good plan out.

### Finding a protected area
This also goes on from the first session:

```sh
call $cal POST /protected-areas '{"cells":[[0,4]], "reason":"Eagle nest"}'
call $cal POST /protected-areas '{"cells":[[1,4]], "reason":"Old creek bed"}'

call $fay GET '/protected-areas?q=eagle%20nest'
# {"protected_areas":[{"id":"…","reason":"Eagle nest","cell_count":1}],"next":null}
call $fay GET '/protected-areas?q=creek'
# Both areas: the first by its stream, and the second by its reason.
```

An area matches if the text is anywhere in its reason, or in the name of a stream that one of its
cells feeds. That's the cell's own stream on the map as it is now, and not those further down. The
letters A to Z match in either case, and every other character only itself, so there are no
wildcards or separate words. As in any URL, write `%` as `%25`, `+` as `%2B` and `&` as `%26`. An
empty `q` gives the whole list. `limit` counts matches, and the next page needs the same `q`.

**Contractors and the admin find areas by their streams alone,** since a match would tell them what
a reason says. Their `?q=eagle` finds nothing here, though the nest is protected.

## Routes
"Staff" are the council, ecologists and foresters, and "everyone" is anyone who is signed in.

| Route | Who | What it takes or gives |
|-|-|-|
| `PUT /map` | ecologist | `streams`, and a `grid` of their codes, with null for a cell that feeds none. A change of size needs `?resize=true`, and taking a stream from under a cap `?reroute=true` |
| `PUT /regrowth` | ecologist | For `harvest`, `road` and `fire`, the percent that's open in the first year and each one after. The last entry holds for good |
| `GET /map`, `GET /regrowth` | everyone | The same |
| `PUT /caps/:stream`, `DELETE` | council | The `percent` of the stream's basin that may be open |
| `POST /protected-areas`, `DELETE …/:id` | council | `cells` and a `reason` |
| `GET /protected-areas`, `GET …/:id` | everyone | Where they are, and for staff, why. `?q=` searches the list |
| `POST /proposals` | forester | `year`, `cells` and a `kind` of `harvest` (the default) or `road`. It's 201 and approved, or 409 |
| `POST /checks` | everyone | The same, but it saves nothing, and gives any verdict with 200 |
| `POST /fires` | staff | `year` and `cells` |
| `POST /history` | ecologist | `kind`, `year` and `cells` of something that's already on the ground |
| `GET /disturbances`, `GET …/:id` | everyone | Each has a `status`, which `?status=` filters by |
| `POST /disturbances/:id/withdraw` | forester or ecologist | Stops it counting. Any forester may until its year begins, at midnight UTC, and from then on only an ecologist |
| `POST /revisions` | forester | `changes`, each with a plan's `id`, and either `"withdraw": true` or a new `year`, `cells` or both. It's 201, or 409 with the `plan` that doesn't fit |
| `GET /replan` | everyone | Suggested `changes`, and the plans that would be `still_on_hold` |
| `GET /basins` | everyone | What's open in each basin this year or in `?year=`, and its peak and room from then on |
| `POST /people`, `GET /people` | admin | `name` and `role`. The reply's `code` is for that person, and works once within a week |
| `PUT /people/:id/role`, `DELETE /people/:id` | admin | Changes a `role`, or removes an account, including an earlier admin's |
| `POST /join`, `POST /login` | anyone | `code` and `password`, or `name` and `password`. A login gives a bearer `token` |
| `POST /password`, `POST /logout` | everyone | The first takes `old_password` and `new_password` |

The lists of areas and disturbances leave out cells, and come in pages: pass a reply's `next` as
`?from=`.

A revision gets the 403, 404 or 409 that withdrawing one of its plans would. It gets 400 if a new
version couldn't be proposed for its year or cells, a plan is named twice, or a change has any other
form. All of that is checked before any version is judged.

### Maps, tables and fires
A map gets 409 `rerouted`, and isn't saved, if a stream that led to a capped one, directly or
through others, would no longer lead to it. One forgotten `flows_into` does that. The message names
one such pair, and there may be more. If it's meant, add `?reroute=true`. Any other refusal comes
first, and a map that's also resized needs both flags. Streams are matched by name, so **a new or
renamed stream isn't checked, and nor are cells that change streams.** After such a change, look at
`GET /map` and `GET /basins`.

A table's entries are percents, with 100 for fully open, and not fractions. `PUT /regrowth` gives
400 and changes nothing if the first entry of any table is 1 or less. Later entries may be as low as
0.

A fire or past work gets 400 `bad_year` if its year is before 1800, or still to come. **A wrong year
from 1800 on can't be caught:** a fire of 2027 that's sent as 1927 counts as long regrown, and its
room is given out.

**A fire that's reported twice counts twice as it regrows,** until an ecologist withdraws one
report.

### Repeating a write
A write that's repeated within a day with the same `Idempotency-Key` header is done once. The repeat
usually gets the first reply, even if the work has since been withdrawn or put on hold. If the first
was refused, the repeat is judged afresh. `/join`, `/login`, `/password` and `/logout` ignore the
key.

**409 `already_done` means that the write was saved,** but that its reply can't be sent again. Don't
send a proposal again with a new key, since it could be saved twice. That reply comes when:

- the write was an invitation, since a code is never sent twice;
- the first reply was over 1 MiB, as a proposal's can be with thousands of caps downstream; or
- the first reply was over 2,000 bytes and the server's memory is half full or so. A revision of
  more than about 20 plans has such a reply.

| What was lost | How to get it |
|-|-|
| An invitation's code | Invite the same name with a new key. That gives the same `id` and a new code, and ends the old one |
| A proposal's id | Find it in `GET /disturbances?status=planned`, by its `year` and by who `recorded` it and when. `GET /disturbances/:id` gives its cells, status and `basins` |
| A revision's new ids | `GET /disturbances/:id` gives each old plan's `replaced_by` |

409 `role_lowered` also means that the write was saved, and that the sender's role has been lowered
since. 409 `key_reused` means that the key was used for a different request, and that this one
wasn't saved.

## Running the server
The server listens on `HOST` and `PORT` (127.0.0.1:8080), and keeps its data in the folder `DATA`
(data). `HOSTS` lists the names that it answers to. `ADMIN_NAME` and `ADMIN_PASSWORD` make the first
account.

### Replacing an admin
Admins come only from the settings. Each one who's added may remove any earlier admin, or give them
another role, and gets 403 for doing either to themselves or to a later one. **Changing
`ADMIN_PASSWORD` changes nobody's password,** since it's only read to add a new admin. An admin
changes their own by `POST /password`. To shut out one who has left, or whose password was stolen:

1. Restart the server with a new `ADMIN_NAME` and a new `ADMIN_PASSWORD`. The name has to be one
   that isn't in the list of people, and has never been in the settings, or nobody is added.
2. Log in as the new admin, and find the earlier one's `id` by `GET /people`.
3. Send `DELETE /people/:id`. Their tokens and password stop working at once, and a restart with the
   old settings doesn't bring them back. If they're staying on, use `PUT /people/:id/role` instead.
4. **Check the list of people,** by `GET /people`, since the accounts, roles and invitations that
   they gave still work. Remove anyone who shouldn't be there, and put any wrong role right. Invite
   again each person whose `has_joined` is false, which ends the old code. If someone has joined but
   can't log in, another person may have used their code, so remove them and invite them again.

### Backups
**A data folder whose journal has been cut short can start without a warning, and without its last
approvals.** Their room would then be given out again. So a backup is two things: a copy of the
folder, and a checksum of the original. Don't copy the folder of a running server.

1. Stop the server with SIGTERM, and wait for it to exit with 0.
2. Run this where there's no `backup` yet. It has worked only if it prints `backed up`.

   ```sh
   mkdir -m 700 backup && cp -a data/. backup &&
     (cd data && sha256sum * | sha256sum) > backup.sum &&
     (cd backup && sha256sum * | sha256sum) | cmp - backup.sum && echo 'backed up'
   ```
3. Start the server again. Keep `backup` and `backup.sum` together on another machine, and keep them
   private, since the copy has the protected areas' reasons.

To restore it:

1. Stop the server, and move its folder aside.
2. Run this, which puts the copy in place only if it matches the checksum.

   ```sh
   rm -rf unchecked && cp -a backup unchecked &&
     (cd unchecked && sha256sum * | sha256sum) | cmp - backup.sum &&
     mv -T unchecked data && echo restored
   ```
3. **If it doesn't print `restored`, don't use that copy.** Fetch it again, or use an older backup.
   That goes for any copy that has no checksum. Never make one from a copy, since it would match
   whatever the copy has lost.
4. Start the server with `DATA_THERE=1`, so that it refuses to start if the data is missing.
5. Whatever was saved after the backup is lost, including approvals and changes to caps, protected
   areas and accounts. Enter those again before any new proposal. People who were removed since,
   including admins, are back until they're removed again.

| Check | What it shows | What it can't show |
|-|-|-|
| The checksum matches | The copy is just what the server's folder was when the backup was taken | That it's the latest backup, or that the folder itself had lost nothing before |
| The server exits with 4 | The folder is damaged, as by a cut in a journal that was copied just after a clean stop | That nothing is lost if it does start. It misses a cut in what was saved since the last clean stop, and any cut if there's no `state.end` |
| The folder has `state.end` | The server stopped cleanly at some time. Don't remove it | That the last stop was clean, or that the folder is whole. It stays through later starts and kills |

### Sizes
The grid may have a million cells and 10,000 streams, a table 300 years, and a request 32 MiB. On
that grid with 20,000 past harvests, a proposal took under 0.1 s. When every cell had a history of
its own and plans ran a century ahead, it took 3 to 7 s, during which other writes wait.

A search of 2,000 protected areas of 100 cells each took 0.01 s on that grid, and 0.2 s with another
100 areas of a million cells each. **Many very large protected areas slow every proposal and
suggestion.** With those 100, a proposal of one cell took up to 7 s, and a suggestion up to 23 s.

Time and memory grow with the records that haven't yet regrown to 0%. If those overlap some 15 deep
on a million cells, with no two cells alike, a proposal gets 413, and a check, a plan's status and
`GET /basins` get 507. Asking for a `?year=` long ago counts the older records too, so it's slower,
and reaches that limit sooner. Fires are still recorded then, and this is the way back:

1. List the plans by `GET /disturbances?status=planned`, and what's on the ground by
   `?status=observed` and `?status=past`. These lists take no projection, so they still answer.
   Each row's `cell_count` shows which records are large.
2. Withdraw those that shouldn't stand, by `POST /disturbances/:id/withdraw`. A forester withdraws a
   plan for a later year, and an ecologist anything whose year has begun.
3. Send the proposal again. If it still gets 413, more has to be withdrawn.

Every record stays in memory, even once it's withdrawn. When they fill three quarters of
`STET_MEMORY`, which is the machine's memory unless it's set, new records are refused. Give the
largest grid at least 4 GB. With that, a full server still listed and withdrew plans of a million
cells. With 1.5 GB it couldn't withdraw them, and could refuse a login, until it was restarted with
more. Restarting a server that's already full takes more than 4 GB too, or withdrawals get 507.

### Where replanning stops
A suggestion makes up to two projections for each plan that it takes off, and stops after 30 s with
504. These were measured on four cores, with tables of 40 years and plans of 42 cells, all on hold:

| Grid | On record | Plans | `GET /replan` | Its revision | 504 with |
|-|-|-:|-:|-:|-:|
| 300 by 300 | 500 past harvests | 200 | 0.3 s | 0.1 s | |
| 300 by 300 | 500 past harvests | 3,000 | 17 s | 4 s | 5,000 plans |
| A million cells | 20,000 past harvests | 200 | 21 s | 6 s | 400 plans |
| A million cells | A history for each cell | 6 | 19 s | 0.3 s | 12 plans |

In that last case, with plans that run a century ahead, a suggestion for one plan took 10 s, as did
that plan's `basins`. Where the records are too many to project, a suggestion fails as a check does,
and a revision as a proposal does.

A revision makes one projection for each new version, and **other writes wait for it, including
fires**. After 30 s it gets 503, and saves nothing. It writes the cells of both versions, and needs
free memory for that. With 4 GB, a revision moved 30 plans of a million cells each, and one of 40
got 503. On a full server it gets 507.

Past any of those limits, go by each plan's `basins` and by `POST /checks`, and revise a few plans
at a time. A revision that only withdraws takes no projection.

### Older data
Data that an earlier version saved still loads, but it isn't checked against the newer rules.

- Take a backup before you upgrade from a version that had no revisions, since that version can't
  open the data again once this one has written to it.
- Backups that have no checksum can't be used. If yours have none, take a new one now.
- Tables that were saved in fractions apply until they're replaced, so look at `GET /regrowth`.
- Records that were saved with a year before 1800 stay, so look through
  `GET /disturbances?status=observed`. An ecologist withdraws a wrong one, and it's then sent again
  with the right year.
- Admins who were added before a later one could remove an earlier can't remove each other, so add a
  new one for that. Their version can't list the people once a newer admin has been added.

## What's proved, and what's only tested
These are proved, cell by cell from the stored map, tables, caps and records.

**Maps and basins**
- A map that's accepted has just the streams and the cells that were sent. Each basin is just the
  cells whose streams lead to its own by `flows_into`, and every cap is on a stream of the map.
- An ecologist's map that makes sense gets 409 exactly when its size changes without `?resize=true`,
  it leaves out a capped stream, or `?reroute=true` is missing and a stream that keeps its name
  would no longer lead to a capped one that it led to. Nothing is saved then, and no other route
  changes the map. That 409's code and message are only tested.
- A cell counts as the sum of its disturbances, up to a fully cleared cell. That this limit is
  exactly 100% is only tested.
- In `GET /basins`, the open area, the peak and the room are right, and `open_percent` is over the
  cap just when the basin is. Its exact value is only tested.

**Proposals**
- A forester's proposal, for a year that may be planned and cells that feed a stream, is approved
  exactly when it avoids the protected cells, and every capped basin downstream stays within its cap
  in that year and every later one. It's then saved as it was sent, and otherwise nothing is saved.
  A check gives the same answer.
- No route can get around that: when work is approved, it's clear of the protected cells and fits
  every cap downstream.
- No proposal or revision takes any stream over its cap in any year, or further over it.
- The room in an answer, or in a plan's `basins`, is the least that's left in any year from the
  work's on.
- The first year in an answer fits, and no earlier one does, back to the year asked for. If work is
  over a cap and gets no first year, no year fits up to 100 years from now.

**Revisions and suggestions**
- A forester's revision that passes the checks under Routes is accepted exactly when, with its plans
  taken off, each new version fits in turn. If it's refused, nothing is saved.
- An accepted revision withdraws its plans and saves each new version as it was sent, as `approved`.
  No other record changes, and no plan that was `approved` goes on hold.
- A suggestion only puts off or withdraws plans for later years whose hold is `over_cap`. If nothing
  has changed meanwhile, any changes that it gives are accepted, and leave on hold just the plans
  that it named. Which plans stay, which years the rest get, and that a plan is withdrawn only when
  no year fits, are only tested.

**Records**
- Each status and hold that's shown is right. Work is `approved` exactly when it was approved, isn't
  withdrawn or past, avoids the protected cells, still feeds streams, and no cap downstream is
  broken in its year or a later one.
- Only work that's approved or on hold is shown as `planned`, and only in the list that asks for it.
- A fire is recorded exactly when staff send it, its year is from 1800 to this one and its cells are
  on the grid, whatever the caps and the protected areas say.
- A record that still stands is withdrawn exactly when a forester asks before its year, or an
  ecologist from its year on.
- Recording a fire, withdrawing a record, and listing what's `planned`, `past`, `observed` or
  `withdrawn` make no projection, so they can't fail for having too much to project.

**Protected areas**
- A search matches an area exactly when its text is in the reason that the caller is shown, or in
  the name of one of its cells' own streams, with A to Z in either case. Each row on a page is such
  a match, and is just as that person would see it without a search.
- Only staff are shown a reason. For anyone else, changing an area's reason changes no check,
  suggestion, basin, disturbance, map, table or area that they ask for, and no refusal of those. Nor
  does it change whether their search matches that area.

These are proved of every route, and also checked on every change:

- Only the council changes caps and protected areas, and only ecologists the grid and the tables.
  A new map keeps every capped stream.
- Each new regrowth table begins above 1, so it can't be wholly in fractions. One such as
  `[100, 0.6, 0.2]` is still accepted, and all of its entries are read as percents.
- A disturbance is never deleted or rewritten. Work isn't approved for a past year, and no new fire
  or past work is of a future year or one before 1800. Once a disturbance's year has begun, only an
  ecologist withdraws it.
- A plan's new version and the one that it replaces name each other, so neither is saved alone.

### Where the proofs stop
- They take each caller's role as given, and trust the library's store and sign-in. The admin can
  give anyone any role, and so can get at the reasons.
- They say nothing of a request that panics or reaches a limit of time or memory, or of how long a
  reply takes. A repeat of a saved write with the same `Idempotency-Key` isn't judged again, and can
  get a 409 that isn't a refusal (Repeating a write).
- They suppose that all the data was saved by this version's routes. What an earlier version saved,
  or what was put there in another way, isn't checked for faults such as a wrong basin.

Besides what's named above, these are only tested:

- That only the admin invites people and changes roles, and that each person gets the role that was
  sent.
- That an admin can remove or demote just the earlier ones, and that a removed one stays out.
- That each route refuses the wrong roles, in words that don't depend on a reason.
- That each route passes the request, the caller and the time to the proved code, and sends the
  reply as JSON with the right HTTP status.
- That maps, caps, tables, past work and reasons are saved as they were sent, and that withdrawing a
  record or lifting an area changes nothing else.
- That every map that makes sense is accepted, and that each stream can be capped.
- That the year changes at midnight UTC.
- Which refusal a revision gets, which plan a 409 names, and that reply's first year and rooms.
- The order of a suggestion's two lists, of a revision's new versions and of a plan's `basins`.
- That a list or a search has every row that was asked for, once and in order, so that every plan
  and every matching area can be found.
- That staff are shown each reason, and can search it.
- That the order and the pages of a contractor's list of areas, with or without a search, don't
  depend on a reason.
- That approvals outlast crashes, that a crash can't leave half of a revision, and that proposals
  and revisions at the same moment can't share the same room.
- That a repeated write is saved once, and that an invitation's code isn't sent again.
- That the commands under Backups restore a whole backup, and reject one that's cut short.
- That tables which were saved in fractions, plans from before there were revisions, fires from
  before 1800 and earlier versions' admins still load.
- That plans can be listed and withdrawn at the limits under Sizes. The test of a full store is
  slow/full_store.py, and that of replanning on the slowest grid is slow/largest_replan.py. Both are
  run by hand.

The claims could misread the rules, so verdicts, rooms, holds, revisions, suggestions and searches
are also compared with separate models, on small generated maps.
