# Watershed Clearing Cap

An HTTP service that limits how much of each watershed may be open ground at once, counting
harvests, roads and fires less as the forest regrows. A forester proposes a harvest by cell and
year. The service checks every basin downstream, and answers with the room that's left, or the first
year in which the harvest would fit. NOTES.md has the rules, and the questions that SPEC.md left open.

## Running it

    stet build
    ADMIN_NAME=admin ADMIN_PASSWORD='a long password' tmp/main

It listens on `HOST` and `PORT` (127.0.0.1:8080), and keeps its data in the folder `DATA` (data).
`HOSTS` lists the names that it answers to. The two admin settings make the first account.

This session, in another shell, invites three people and then plans two harvests:

```sh
call() { curl -s -X "$2" "127.0.0.1:8080$3" -H "Authorization: Bearer $1" ${4:+--json "$4"}; }
field() { python3 -c "import json, sys; print(json.load(sys.stdin)['$1'])"; }
log_in() {
  curl -s 127.0.0.1:8080/login --json '{"name":"'$1'","password":"a long password"}' | field token
}
hire() {
  code=$(call $admin POST /people '{"name":"'$1'","role":"'$2'"}' | field code)
  curl -s 127.0.0.1:8080/join --json '{"code":"'$code'","password":"a long password"}'
  log_in $1
}
admin=$(log_in admin)
cal=$(hire cal council); eve=$(hire eve ecologist); fay=$(hire fay forester)

call $eve PUT /map '{
  "streams": [{"code":1,"name":"River"}, {"code":2,"name":"Creek","flows_into":"River"}],
  "grid": [[2,2,2,2,2], [1,1,1,1,1]]}'
call $eve PUT /regrowth '{"harvest":[100,60,20,0], "road":[100], "fire":[100,100,50,0]}'
call $cal PUT /caps/River '{"percent":30}'

call $fay POST /proposals '{"year":2050, "cells":[[1,0],[1,1]]}'
# {"id":"…","verdict":"fits","first_year":2050,"basins":[{"stream":"River",…,"room_cells":1.0000}]}
call $fay POST /proposals '{"year":2050, "cells":[[0,0],[0,1]]}'
# {"error":"over_cap","verdict":"over_cap","first_year":2052,"basins":[{…,"room_cells":-1.0000}]}
```

### Backups
**A data folder whose journal has been cut short can start without a warning, and without its last
approvals.** Their room would then be given out again. That happens if the folder has no
`state.end`, which only a clean stop leaves, so don't copy the folder of a running server.

1. Stop the server with SIGTERM, and wait for it to exit with 0.
2. Copy the whole folder, as by `cp -a data backup`, and check that the copy has `state.end`.
3. Start the server again. Keep the copy on another machine, and keep it private, since it has the
   protected areas' reasons.

To restore it, stop the server, move its folder aside, copy the whole backup into its place, and
start the server. If that copy has been cut short, the server says so and exits with 4. Copy it
again or use an older backup, and don't remove `state.end`. Whatever was saved after the backup is
lost, including approvals and changes to caps, protected areas and accounts. Enter those again
before any new proposal.

## Routes
A cell is `[row, column]`, counted from 0, and areas are in cells. "Staff" are the council,
ecologists and foresters, and "everyone" is anyone who is signed in.

| Route | Who | What it takes or gives |
|-|-|-|
| `PUT /map` | ecologist | `streams`, and a `grid` of their codes, with null for a cell that feeds none. A change of size needs `?resize=true` |
| `PUT /regrowth` | ecologist | For `harvest`, `road` and `fire`, the percent that's open in the first year and each one after. The last entry holds for good |
| `GET /map`, `GET /regrowth` | everyone | The same |
| `PUT /caps/:stream`, `DELETE` | council | The `percent` of the stream's basin that may be open |
| `POST /protected-areas`, `DELETE …/:id` | council | `cells` and a `reason` |
| `GET /protected-areas`, `GET …/:id` | everyone | Where they are, and for staff, why |
| `POST /proposals` | forester | `year`, `cells` and a `kind` of `harvest` (the default) or `road`. It's 201 and approved, or 409 |
| `POST /checks` | everyone | The same, but it saves nothing, and gives any verdict with 200 |
| `POST /fires` | staff | `year` and `cells` |
| `POST /history` | ecologist | `kind`, `year` and `cells` of something that's already on the ground |
| `GET /disturbances`, `GET …/:id` | everyone | Each has a `status`, which `?status=` filters by |
| `POST /disturbances/:id/withdraw` | see NOTES.md | Stops it counting |
| `GET /basins` | everyone | What's open in each basin this year or in `?year=`, and its peak and room from then on |
| `POST /people`, `GET /people` | admin | `name` and `role`. The reply's `code` is for that person, and works once within a week |
| `PUT /people/:id/role`, `DELETE /people/:id` | admin | Changes a `role`, or removes an account |
| `POST /join`, `POST /login` | anyone | `code` and `password`, or `name` and `password`. A login gives a bearer `token` |
| `POST /password`, `POST /logout` | everyone | The first takes `old_password` and `new_password` |

A table's entries are percents, with 100 for fully open, and not fractions. `PUT /regrowth` gives
400 and changes nothing if the first entry of any table is 1 or less. Later entries may be as low as
0. Tables that were saved before this rule apply until they're replaced, so if you have older data,
look at `GET /regrowth`.

An answer's `verdict` is `fits`, `over_cap` or `protected`. Its `basins` are the capped ones
downstream, each with the `room_cells` that the work would leave in its `tightest_year`.

A disturbance's `status` is `approved`, `on_hold`, `past`, `observed` or `withdrawn`. Crews should
only start work that's `approved`. A `hold` is `over_cap`, `protected` or `off_map`.

`GET /disturbances?status=planned` lists the work that's `approved` or `on_hold`, without saying
which. Each row has the status `planned` and no `hold`, and no other reply shows that status.
**`planned` doesn't clear a crew to start,** since the work may be on hold.

The lists of areas and disturbances leave out cells, and come in pages: pass a reply's `next` as
`?from=`. A write that's repeated within a day with the same `Idempotency-Key` header is done once.
The repeat gets the first reply, even if the work has since been withdrawn or put on hold.

## Sizes
The grid may have a million cells and 10,000 streams, a table 300 years, and a request 32 MiB. On
that grid with 20,000 past harvests, a proposal took under 0.1 s. When every cell had a history of
its own and plans ran a century ahead, it took 3 to 7 s, during which other writes wait.

Time and memory grow with the records that haven't yet regrown to 0%. If those overlap some 15 deep
on a million cells, with no two cells alike, a proposal gets 413, and a check, a plan's status and
`GET /basins` get 507. Asking for a `?year=` long ago counts the older records too, so it's slower,
and reaches that limit sooner. Fires are still recorded then, and this is the way back:

1. List the plans by `GET /disturbances?status=planned`, and what's on the ground by
   `?status=observed` and `?status=past`. These lists take no projection, so they still answer.
   Each row's `cell_count` shows which records are large.
2. Withdraw those that shouldn't stand, by `POST /disturbances/:id/withdraw`. A forester withdraws a
   plan for a later year, and an ecologist anything whose year has begun.
3. Send the proposal again. If it still gets 413, more has to be withdrawn.

Every record stays in memory, even once it's withdrawn. When they fill three quarters of
`STET_MEMORY`, which is the machine's memory unless it's set, new records are refused. Give the
largest grid at least 4 GB. With that, a full server still listed and withdrew plans of a million
cells. With 1.5 GB it couldn't withdraw them, and could refuse a login, until it was restarted with
more.

## What's proved, and what's only tested
These are proved, cell by cell from the stored map, tables and records:

- A map that's accepted has just the streams and the cells that were sent. Each basin is just the
  cells whose streams lead to its own by `flows_into`. No route can store a map of any other kind,
  or leave a cap on a stream that isn't on the map.
- A forester's proposal, for a year that may be planned and cells that feed a stream, is approved
  exactly when it avoids the protected cells, and every capped basin downstream stays within its cap
  in that year and every later one. It's then saved as it was sent, and otherwise nothing is saved.
  A check gives the same answer.
- No route can approve work that wasn't allowed just before that change.
- No proposal takes any stream over its cap in any year, or further over it.
- A cell never counts as more than fully cleared, or as less than any one of its disturbances.
- The room in an answer is the least that's left in any year from the work's on. The areas in
  cells, the peak and the room in `GET /basins` are right too.
- The first year in an answer fits, and none does between the year asked for and that one. If
  there's no first year for work that's over a cap, none fits up to the planning limit.
- Each status and hold that's shown is right. Work is `approved` exactly when it was approved, isn't
  withdrawn or past, avoids the protected cells, still feeds streams, and no cap downstream is broken
  in its year or a later one.
- Only work that's approved or on hold is shown as `planned`, and only in the list that asks for
  that. No projection is made for that list, or for those of past, observed or withdrawn records.
- A fire is recorded exactly when staff send it, its year has begun and its cells are on the grid,
  whatever the caps and the protected areas say.
- A record that still stands is withdrawn exactly when a forester asks before its year, or an
  ecologist from its year on. That takes no projection.
- For anyone but staff, changing an area's reason changes no check, basin, disturbance, map, table
  or area that they ask for, and no refusal of those. One function can read a stored reason, and it
  only does so for staff.

These are proved of every route, and also checked on every change:

- Only the council changes caps and protected areas, and only ecologists the grid and the tables.
  A new map keeps every capped stream.
- No new table is in fractions: each has an entry above 1.
- A disturbance is never deleted or rewritten. Work isn't approved for a past year, and nothing is
  observed in a future one. Once a disturbance's year has begun, only an ecologist withdraws it.

### Where the proofs stop
They trust the library's store and sign-in, and say nothing of a request that panics or reaches a
limit, or of how long a reply takes. That the stored map is sound is proved from an empty server on.
It isn't checked of data that an earlier version saved, or that was put there in another way.

These are only tested:

- That each handler passes on the request, the caller and the time, and sends the reply as JSON with
  the right HTTP status. That includes all of what the routes for caps, tables, past work,
  withdrawals and lifting an area save, beyond the rules above.
- That the year changes at midnight UTC.
- That every map that makes sense is accepted and reads back, and that each stream can be capped.
- The exact `open_percent` of a basin. It's proved to be over the cap just when the basin is.
- That a list leaves out no row that was asked for, so that every plan can be found.
- That the order and the pages of the list of areas don't depend on a reason. Each row of that list
  is proved not to.
- That each route refuses the wrong roles, in words that don't depend on a reason.
- That approvals outlast crashes, and that proposals at the same moment can't share the same room.
- That a backup can be restored, and that tables which were saved in fractions still load.
- That plans can be listed and withdrawn at the limits under Sizes. The test of a full store is
  slow/full_store.py, which is run by hand.

The claims could misread the rules, so verdicts, rooms and holds are also compared with a separate
model, on small generated maps.
