# Watershed Clearing Cap

An HTTP service that limits how much of each watershed may be open ground at once, counting
harvests, roads and fires less as the forest regrows. A forester proposes a harvest by cell and
year. The service checks every basin downstream, and answers with the room that's left, or the first
year in which the harvest would fit. NOTES.md has the rules, and the questions that SPEC.md left open.

## Running it

    stet build
    ADMIN_NAME=admin ADMIN_PASSWORD='a long password' tmp/main

It listens on `HOST` and `PORT` (127.0.0.1:8080), and keeps its data in the folder `DATA` (data).
`HOSTS` lists the names that it answers to. The two admin settings make the first account.

This session, in another shell, invites three people and then plans two harvests:

```sh
call() { curl -s -X "$2" "127.0.0.1:8080$3" -H "Authorization: Bearer $1" ${4:+--json "$4"}; }
field() { python3 -c "import json, sys; print(json.load(sys.stdin)['$1'])"; }
log_in() {
  curl -s 127.0.0.1:8080/login --json '{"name":"'$1'","password":"a long password"}' | field token
}
hire() {
  code=$(call $admin POST /people '{"name":"'$1'","role":"'$2'"}' | field code)
  curl -s 127.0.0.1:8080/join --json '{"code":"'$code'","password":"a long password"}'
  log_in $1
}
admin=$(log_in admin)
cal=$(hire cal council); eve=$(hire eve ecologist); fay=$(hire fay forester)

call $eve PUT /map '{
  "streams": [{"code":1,"name":"River"}, {"code":2,"name":"Creek","flows_into":"River"}],
  "grid": [[2,2,2,2,2], [1,1,1,1,1]]}'
call $eve PUT /regrowth '{"harvest":[100,60,20,0], "road":[100], "fire":[100,100,50,0]}'
call $cal PUT /caps/River '{"percent":30}'

call $fay POST /proposals '{"year":2050, "cells":[[1,0],[1,1]]}'
# {"id":"…","verdict":"fits","first_year":2050,"basins":[{"stream":"River",…,"room_cells":1.0000}]}
call $fay POST /proposals '{"year":2050, "cells":[[0,0],[0,1]]}'
# {"error":"over_cap","verdict":"over_cap","first_year":2052,"basins":[{…,"room_cells":-1.0000}]}
```

## Routes
A cell is `[row, column]`, counted from 0, and areas are in cells. "Staff" are the council,
ecologists and foresters, and "everyone" is anyone who is signed in.

| Route | Who | What it takes or gives |
|-|-|-|
| `PUT /map` | ecologist | `streams`, and a `grid` of their codes, with null for a cell that feeds none. A change of size needs `?resize=true` |
| `PUT /regrowth` | ecologist | For `harvest`, `road` and `fire`, the percent that's open in the first year and each one after. The last entry holds for good |
| `GET /map`, `GET /regrowth` | everyone | The same |
| `PUT /caps/:stream`, `DELETE` | council | The `percent` of the stream's basin that may be open |
| `POST /protected-areas`, `DELETE …/:id` | council | `cells` and a `reason` |
| `GET /protected-areas`, `GET …/:id` | everyone | Where they are, and for staff, why |
| `POST /proposals` | forester | `year`, `cells` and a `kind` of `harvest` (the default) or `road`. It's 201 and approved, or 409 |
| `POST /checks` | everyone | The same, but it saves nothing, and gives any verdict with 200 |
| `POST /fires` | staff | `year` and `cells` |
| `POST /history` | ecologist | `kind`, `year` and `cells` of something that's already on the ground |
| `GET /disturbances`, `GET …/:id` | everyone | Each has a `status`, which `?status=` filters by |
| `POST /disturbances/:id/withdraw` | see NOTES.md | Stops it counting |
| `GET /basins` | everyone | What's open in each basin this year or in `?year=`, and its peak and room from then on |
| `POST /people`, `GET /people` | admin | `name` and `role`. The reply's `code` is for that person, and works once within a week |
| `PUT /people/:id/role`, `DELETE /people/:id` | admin | Changes a `role`, or removes an account |
| `POST /join`, `POST /login` | anyone | `code` and `password`, or `name` and `password`. A login gives a bearer `token` |
| `POST /password`, `POST /logout` | everyone | The first takes `old_password` and `new_password` |

An answer's `verdict` is `fits`, `over_cap` or `protected`. Its `basins` are the capped ones
downstream, each with the `room_cells` that the work would leave in its `tightest_year`.

A disturbance's `status` is `approved`, `on_hold`, `past`, `observed` or `withdrawn`. Crews should
only start work that's `approved`. A `hold` is `over_cap`, `protected` or `off_map`.

The lists of areas and disturbances leave out cells, and come in pages: pass a reply's `next` as
`?from=`. A write that's repeated with the same `Idempotency-Key` header is done once.

## Sizes
The grid may have a million cells and 10,000 streams, a table 300 years, and a request 32 MiB. On
that grid with 20,000 past harvests, a proposal took under 0.1 s. When every cell had a history of
its own and plans ran a century ahead, it took under 3 s, during which other writes wait.

## What's proved, and what's only tested
The calculation has two halves. The first reads the map, to find which streams make up each basin
and what has happened to each of their cells. **That half is only tested,** against a cell-by-cell
model on small generated maps. Given what it finds, these are proved:

- Work is approved exactly when it avoids the protected cells, and every capped basin downstream
  stays within its cap in that year and every later one. Work that's refused isn't saved.
- A cell never counts as more than fully cleared, or as less than any one of its disturbances.
- The room in an answer is the least that's left in any year from the work's on.
- The first year in an answer fits, and none does between the year asked for and that one. If
  there's no first year for work that's over a cap, none fits up to the planning limit.

These are proved too:

- Approved work has no cell in an area that was protected when it was approved.
- Only the council changes caps and protected areas, and only ecologists the grid and the tables.
  A disturbance is never deleted or rewritten. These are also checked on every change.
- One function can read a stored reason, and it only does so for staff.

The proofs trust the library's store and sign-in. These are only tested:

- That the routes pass on what was asked, and put those answers in their replies.
- That a fire is recorded whatever the caps say, and that approved work is put on hold.
- That no reply to a contractor depends on a reason, and that each route refuses the wrong roles.
- That approvals outlast crashes, and that proposals at the same moment can't share the same room.

That a new map keeps every capped stream is checked on every change.
