// What a forester does about a hold: look at a plan's basins, revise it, or ask for a suggestion.
import json
import tasks
import server/scenarios { TestClient, anonymous, day, kill, move_clock, start }
import ./helpers {
  Department, at, changed, coast_caps, coast_map, department, joined, kind_at, listed, log_in,
  moved, plan_for, protect, readme_department, revise, with_server, withdrawal,
}

with scenarios

// Plans A, B and C, and a fire that puts A and B on hold.
data Burned { a: Text, b: Text, c: Text, fire: Text }

fn plan_and_burn(forester: TestClient) -> Burned {
  Burned {
    a: plan_for(forester, 2028, "[1,0],[1,1]"),
    b: plan_for(forester, 2028, "[1,2]"),
    c: plan_for(forester, 2032, "[1,3],[1,4]"),
    fire: forester.post("/fires", at(2027, "[0,0],[0,1]")).text_at("id"),
  }
}

// Plans F, G and H, which the council has put on hold.
data Halted { f: Text, g: Text, h: Text }

fn plan_and_halt(people: Department) -> Halted {
  Department { council, forester, .. } = people
  plans = Halted {
    f: plan_for(forester, 2027, "[1,0]"),
    g: plan_for(forester, 2037, "[1,1]"),
    h: plan_for(forester, 2047, "[1,2],[1,3]"),
  }

  expect protect(council, "[1,1]", "camas").status() == 201
  expect council.put("/caps/River", `{"percent":10}`).status() == 204
  expect forester.get("/disturbances?status=on_hold").int_at("disturbances.size") == 3
  plans
}

// Returns the `basins` of a reply that has River alone.
fn river_room(year: Int, cells: Int) -> Text {
  `[{"stream":"River","cap_percent":30.00,`
    + "\"tightest_year\":{year},\"room_cells\":{cells}.0000}]"
}

test "a plan shows the room in its basins as things stand, and lists and other records don't" {
  with_server(() => {
    Department { forester, contractor, .. } = readme_department()
    Burned { a, b, c, fire } = plan_and_burn(forester)

    (held, clear) = (contractor.get("/disturbances/{a}"), contractor.get("/disturbances/{c}"))
    expect held.text_at("status") == "on_hold" and held.json_at("basins") == river_room(2028, -2)
    expect clear.text_at("status") == "approved" and clear.json_at("basins") == river_room(2032, 1)

    expect forester.post("/disturbances/{b}/withdraw", "").status() == 204
    for rest in ["/{fire}", "/{b}", "", "?status=on_hold", "?status=planned"] {
      reply = contractor.get("/disturbances{rest}")
      expect reply.status() == 200 and not reply.contains("basins")
    }

    move_clock(day * 365 * 2)
    past = log_in("con").get("/disturbances/{a}")
    expect past.text_at("status") == "past" and not past.contains("basins")
  })
}

test "a plan's basins are a check's, and only those that its cells still drain into" {
  with_server(() => {
    Department { ecologist, forester, .. } = department(coast_map, coast_caps)
    checked = forester.post("/checks", at(2030, "[0,1],[1,0]"))
    path = "/disturbances/{plan_for(forester, 2030, "[0,1],[1,0]")}"
    expect forester.get(path).json_at("basins") == checked.json_at("basins")
    expect forester.get("/disturbances/{plan_for(forester, 2030, "[2,0]")}").json_at("basins")
      == "[]"

    expect ecologist.put("/map", coast_map.replace("[2,2,2,2,2]", "[2,null,2,2,2]")).status() == 204
    off_map = forester.get(path)
    expect off_map.text_at("hold") == "off_map" and off_map.int_at("basins.size") == 1
    expect off_map.json_at("basins.0.room_cells") == "1.7000"
  })
}

test "a revision is refused whole for the first version that doesn't fit, counting those before" {
  with_server(() => {
    forester = readme_department().forester
    Burned { a, b, .. } = plan_and_burn(forester)
    before = forester.get("/disturbances").body

    refused = revise(forester, [moved(b, 2029), moved(a, 2029)])
    expect refused.status() == 409
    expect refused.body
      == "\{\"error\":\"over_cap\",\"plan\":\"{a}\",\"verdict\":\"over_cap\",\"first_year\":2030,"
        + "\"basins\":{river_room(2029, -1)}}"
    expect forester.get("/disturbances").body == before
  })
}

test "plans can trade years together, and a new version keeps what its change leaves out" {
  with_server(() => {
    forester = readme_department().forester
    d = plan_for(forester, 2037, "[1,0],[1,1],[1,2]")
    e = plan_for(forester, 2047, "[0,0],[0,1],[0,2]")
    alone = revise(forester, [moved(d, 2047)])
    expect alone.status() == 409 and alone.int_at("first_year") == 2050
    expect alone.json_at("basins") == river_room(2047, -3)

    traded = revise(forester, [moved(d, 2047), moved(e, 2037)])
    expect traded.status() == 201
    expect (traded.text_at("changes.0.id"), traded.text_at("changes.1.id")) == (d, e)
    (d2, e2) = (traded.text_at("changes.0.replaced_by"), traded.text_at("changes.1.replaced_by"))
    expect forester.get("/disturbances/{d2}").json_at("cells") == "[[1,0],[1,1],[1,2]]"

    smaller = revise(forester, [changed(d2, `"cells":[[1,1],[1,0],[1,1]]`)])
    d3 = smaller.text_at("changes.0.replaced_by")
    newest = forester.get("/disturbances/{d3}")
    expect smaller.status() == 201 and newest.int_at("year") == 2047
    expect newest.json_at("cells") == "[[1,0],[1,1]]"
    expect newest.json_at("basins") == river_room(2047, 1)

    between = forester.get("/disturbances/{d2}")
    expect (between.text_at("replaces"), between.text_at("replaced_by")) == (d, d3)
    expect listed(forester.get("/disturbances"))
      == [d, e, d2].map(id => "{id} withdrawn -") + [e2, d3].map(id => "{id} approved -")
  })
}

test "a road is still a road once it's revised, and the reviser signs both versions" {
  with_server(() => {
    planner = readme_department().forester
    road = planner.post("/proposals", kind_at("road", 2030, "[0,0]")).text_at("id")
    new = revise(joined("flo", :forester), [moved(road, 2027)]).text_at("changes.0.replaced_by")

    rows = planner.get("/disturbances")
    expect rows.text_at("disturbances.0.recorded.by") == "fay"
    expect rows.text_at("disturbances.0.withdrawn.by") == "flo"
    expect rows.text_at("disturbances.1.recorded.by") == "flo"
    expect (rows.text_at("disturbances.1.id"), rows.text_at("disturbances.1.kind")) == (new, "road")
  })
}

test "every change is checked before any is judged, and a refusal saves nothing" {
  with_server(() => {
    people = readme_department()
    Department { ecologist, forester, .. } = people
    Halted { f, g, h } = plan_and_halt(people)
    fire = forester.post("/fires", at(2027, "[0,0]")).text_at("id")
    before = forester.get("/disturbances").body

    for id in [f, fire, "unknown"] {
      (refused, alone) =
        (revise(forester, [moved(id, 2032)]), forester.post("/disturbances/{id}/withdraw", ""))
      expect refused.status() == if id == "unknown" { 404 } else { 403 }
      expect refused.text_at("error") == alone.text_at("error")
    }

    expect revise(ecologist, [withdrawal(h)]).status() == 403
    expect revise(ecologist, [withdrawal(f)]).status() == 403
    protected = revise(forester, [moved(g, 2038)])
    expect protected.status() == 409 and protected.text_at("verdict") == "protected"
    expect protected.text_at("plan") == g and protected.json_at("protected_cells") == "[[1,1]]"
    expect revise(forester, [moved(g, 2038), moved("unknown", 2038)]).status() == 404
    expect revise(forester, [moved(g, 2038), moved(h, 2026)]).text_at("error") == "bad_year"

    expect revise(forester, []).status() == 400
    expect revise(forester, [moved(h, 2050), withdrawal(h)]).status() == 400
    expect revise(forester, ["\{\"id\":\"{h}\"}"]).status() == 400
    for rest in [
      `"withdraw":false`,
      `"withdraw":false,"year":2050`,
      `"withdraw":true,"year":2050`,
      `"withdraw":true,"cells":[[0,4]]`,
      `"year":2128`,
      `"cells":[[2,0]]`,
      `"cells":[]`,
      `"year":null,"cells":[[0,4]]`,
      `"kind":"road","year":2050`,
    ] {
      expect revise(forester, [changed(h, rest)]).status() == 400
    }

    expect forester.get("/disturbances").body == before

    accepted = revise(forester, [changed(g, `"cells":[[0,4]]`), withdrawal(h)])
    expect accepted.status() == 201 and accepted.json_at("changes.1") == "\{\"id\":\"{h}\"}"
    gone = forester.get("/disturbances/{h}")
    expect gone.text_at("status") == "withdrawn" and not gone.contains("replaced_by")
  })
}

test "a fire can't be revised, even if the clock is set back to before its year" {
  with_server(() => {
    fire = department(coast_map).forester.post("/fires", at(2027, "[0,0]")).text_at("id")
    move_clock(day * -365)
    expect revise(log_in("fay"), [moved(fire, 2030)]).status() == 400
  })
}

test "a plan that's off the map can't keep its cells, but can be given others" {
  with_server(() => {
    Department { ecologist, forester, .. } = department(coast_map, coast_caps)
    plan = plan_for(forester, 2030, "[0,1]")
    expect ecologist.put("/map", coast_map.replace("[2,2,2,2,2]", "[2,null,2,2,2]")).status() == 204
    expect revise(forester, [moved(plan, 2031)]).text_at("error") == "off_map"
    expect revise(forester, [changed(plan, `"cells":[[0,2]]`)]).status() == 201
  })
}

// Each of these would take the last of the room in 2040.
test "of a revision, a rival one and a proposal at the same moment, only one gets the room" {
  with_server(() => {
    forester = readme_department().forester
    plans = [plan_for(forester, 2030, "[0,0],[0,1]"), plan_for(forester, 2035, "[0,2],[0,3]")]
    statuses = simulate(only: [], () => tasks.map_index(4, turn => match turn {
      3 => forester.post("/proposals", at(2040, "[1,0],[1,1]")).status()
      else => revise(forester, [moved(plans[turn % 2], 2040)]).status()
    }))

    expect statuses.sorted() == [201, 409, 409, 409]
    expect forester.get("/basins?year=2040").json_at("basins.0.room_cells") == "1.0000"
  })
}

// This runs with a crash, a power loss or a disk fault at each write and sync in turn.
test "whatever fails, a revision is saved whole or not at all, and a retry doesn't double it" {
  set_time_limit(5m)
  with_server(() => {
    forester = readme_department().forester.with_header("idempotency-key", "trade")
    planner = log_in("fay")
    d = plan_for(planner, 2037, "[1,0],[1,1],[1,2]")
    e = plan_for(planner, 2047, "[0,0],[0,1],[0,2]")
    trade = [moved(d, 2047), moved(e, 2037)]
    first = simulate(() => revise(forester, trade))
    saved = listed(planner.get("/disturbances"))

    retry = revise(forester, trade)
    whole = [d, e].map(id => "{id} withdrawn -")
      + [0, 1].map(n => "{retry.text_at("changes.{n}.replaced_by")} approved -")
    expect retry.status() == 201 and listed(planner.get("/disturbances")) == whole
    expect saved == whole
      or (first.end is not :status(201) and saved == [d, e].map(id => "{id} approved -"))
  })
}

fn suggestion(changes: [Text], still_on_hold: [Text]) -> Text {
  "\{\"changes\":[{changes.join(",")}],\"still_on_hold\":{json.encode(still_on_hold)}}"
}

test "a suggestion saves nothing, and its changes lift the holds once they're sent" {
  with_server(() => {
    Department { forester, contractor, .. } = readme_department()
    Burned { a, b, c, fire } = plan_and_burn(forester)

    // B stays in its year, though A was approved first.
    suggested = contractor.get("/replan")
    expect suggested.body == suggestion([moved(a, 2030)], [])
    expect listed(contractor.get("/disturbances?status=on_hold"))
      == ["{a} on_hold over_cap", "{b} on_hold over_cap"]
    expect anonymous().get("/replan").status() == 401

    revision = "\{\"changes\":{suggested.json_at("changes")}}"
    accepted = forester.post("/revisions", revision)
    expect accepted.status() == 201 and accepted.text_at("changes.0.id") == a
    a2 = accepted.text_at("changes.0.replaced_by")

    kill()
    start([])
    rows = contractor.get("/disturbances")
    expect listed(rows) == [
      "{a} withdrawn -",
      "{b} approved -",
      "{c} approved -",
      "{fire} observed -",
      "{a2} approved -",
    ]
    expect rows.text_at("disturbances.0.replaced_by") == a2
    expect rows.text_at("disturbances.4.replaces") == a
    expect (rows.int_at("disturbances.4.year"), rows.int_at("disturbances.4.cell_count"))
      == (2030, 2)
    expect contractor.get("/disturbances?status=planned").text_at("disturbances.2.replaces") == a
    expect contractor.get("/replan").body == suggestion([], [])

    again = forester.post("/revisions", revision)
    expect again.status() == 409 and again.text_at("error") == "withdrawn"
  })
}

test "a suggestion withdraws what never fits, and names the plans that it can't help" {
  with_server(() => {
    people = readme_department()
    Halted { f, g, h } = plan_and_halt(people)
    expect people.contractor.get("/replan").body == suggestion([withdrawal(h)], [g])
    expect people.forester.post("/fires", at(2027, "[0,0]")).status() == 201
    expect people.contractor.get("/replan").body == suggestion([withdrawal(h)], [f, g])
  })
}

test "a protected plan keeps its room, so a suggestion may withdraw a good one in its place" {
  with_server(() => {
    Department { council, forester, .. } = readme_department()
    road = forester.post("/proposals", kind_at("road", 2028, "[0,0],[0,1]")).text_at("id")
    harvest = plan_for(forester, 2029, "[1,0]")
    expect protect(council, "[0,0]", "camas").status() == 201
    expect council.put("/caps/River", `{"percent":20}`).status() == 204
    expect forester.get("/replan").body == suggestion([withdrawal(harvest)], [road])

    expect forester.post("/disturbances/{road}/withdraw", "").status() == 204
    expect forester.get("/disturbances/{harvest}").text_at("status") == "approved"
    expect forester.get("/replan").body == suggestion([], [])
  })
}

test "suggested changes are judged afresh, so they're refused if the room has gone" {
  with_server(() => {
    forester = readme_department().forester
    a = plan_and_burn(forester).a
    expect forester.get("/replan").body == suggestion([moved(a, 2030)], [])
    expect log_in("eve").post("/history", kind_at("road", 2027, "[0,3]")).status() == 201
    expect revise(forester, [moved(a, 2030)]).text_at("error") == "over_cap"
  })
}

test "a plan may be put off to the planning limit, and no further" {
  with_server(() => {
    Department { council, forester, .. } = readme_department()
    plans = ["[0,0]", "[0,1]", "[0,2]"].map(cell => plan_for(forester, 2124, cell))
    expect council.put("/caps/River", `{"percent":10}`).status() == 204
    expected = suggestion([moved(plans[1], 2127), withdrawal(plans[2])], [])
    expect forester.get("/replan").body == expected

    // With the clock set back, the plans themselves are past the limit.
    move_clock(day * -365 * 5)
    expect log_in("fay").get("/replan").body
      == suggestion([withdrawal(plans[1]), withdrawal(plans[2])], [])
  })
}
