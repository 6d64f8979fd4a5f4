// These tests run the real server on a simulated network, disk and clock, from March 2027.
import json
import tasks
import time
import server/access_test { Customer }
import server/request_search
import server/scenarios { Reply, TestClient, anonymous, day, kill, move_clock, start, wait }
import ./scenes/helpers {
  Department, accept, account_path, at, changed, coast_caps, coast_map, department, invite, joined,
  kind_at, listed, log_in, moved, plan_for, protect, readme_department, readme_map, readme_tables,
  revise, try_log_in, with_server, withdrawal,
}

with scenarios

test "two plans may share a cell in one year" {
  with_server(() => {
    forester = department(coast_map, coast_caps).forester
    expect forester.post("/proposals", at(2028, "[1,0],[1,1]")).status() == 201
    expect forester.post("/proposals", at(2028, "[1,1],[1,2]")).status() == 201
  })
}

test "a harvest that fits is approved, with the room that's left in each basin downstream" {
  with_server(() => {
    Department { forester, contractor, .. } = department(coast_map, coast_caps)
    expected = `{"verdict":"fits","first_year":2028,"basins":[`
      + `{"stream":"Salmon River","cap_percent":30.00,"tightest_year":2028,"room_cells":2.0000},`
      + `{"stream":"Creek","cap_percent":40.00,"tightest_year":2028,"room_cells":1.0000}]}`
    expect contractor.post("/checks", at(2028, "[0,0]")).body == expected
    expect contractor.post("/proposals", at(2028, "[0,0]")).status() == 403
    expect contractor.get("/disturbances").int_at("disturbances.size") == 0

    approved = forester.post("/proposals", at(2028, "[0,0],[0,0]"))
    expect approved.status() == 201 and approved.json_at("basins.1.room_cells") == "1.0000"
    expect contractor.get("/disturbances/{approved.text_at("id")}").text_at("status") == "approved"

    expect forester.post("/checks", at(2028, "[1,0]")).int_at("basins.size") == 1
    expect forester.post("/proposals", at(2028, "[2,0],[2,1],[2,2],[2,3]")).status() == 201
  })
}

test "a harvest that fits its own creek but not the river is told the first year that fits" {
  with_server(() => {
    Department { forester, .. } = department(coast_map, coast_caps)
    expect forester.post("/proposals", at(2028, "[1,0],[1,1],[1,2]")).status() == 201

    refused = forester.post("/proposals", at(2028, "[0,0],[0,1]"))
    expect refused.status() == 409 and refused.text_at("error") == "over_cap"
    expect refused.json_at("basins.0.room_cells") == "-2.0000"
    expect refused.json_at("basins.1.room_cells") == "0.0000"
    expect refused.int_at("first_year") == 2030

    expect forester.post("/proposals", at(2029, "[0,0],[0,1]")).status() == 409
    expect forester.post("/proposals", at(2030, "[0,0],[0,1]")).status() == 201
    expect forester.get("/disturbances").int_at("disturbances.size") == 2
  })
}

test "a road has to fit too, and since it never regrows, it can rule a harvest out for good" {
  with_server(() => {
    Department { forester, .. } = department(coast_map, coast_caps)
    expect forester.post("/proposals", kind_at("road", 2027, "[0,0],[0,1],[0,2]")).status() == 409
    expect forester.post("/proposals", kind_at("road", 2027, "[0,0],[0,1]")).status() == 201
    expect forester.post("/proposals", at(2027, "[0,2]")).json_at("first_year") == "null"
  })
}

test "a proposal that can't be judged is refused" {
  with_server(() => {
    Department { forester, .. } = department(coast_map, coast_caps)
    for path in ["/checks", "/proposals"] {
      expect forester.post(path, at(2026, "[0,0]")).text_at("error") == "bad_year"
      expect forester.post(path, at(2128, "[0,0]")).text_at("error") == "bad_year"
      expect forester.post(path, at(2127, "[0,0]")).text_at("verdict") == "fits"
      expect forester.post(path, at(2027, "[2,4]")).text_at("error") == "off_map"
      expect forester.post(path, at(2027, "[0,5]")).text_at("error") == "off_map"
      expect forester.post(path, at(2027, "[0,-1]")).status() == 400
      expect forester.post(path, kind_at("fire", 2027, "[0,0]")).status() == 400
    }
  })
}

test "of three proposals at once for the last of the room, only one is approved" {
  with_server(() => {
    Department { forester, .. } = department(coast_map, coast_caps)
    statuses = simulate(only: [], () => tasks.map_index(3, column => {
      forester.post("/proposals", at(2028, "[0,{column}],[1,{column}]")).status()
    }))

    expect statuses.sorted() == [201, 409, 409]
  })
}

test "withdrawing a plan frees its room, but once its year has begun that takes an ecologist" {
  with_server(() => {
    forester = department(coast_map, coast_caps).forester
    first = plan_for(forester, 2028, "[0,0],[0,1]")
    expect forester.post("/proposals", at(2028, "[0,2],[0,3]")).status() == 409
    expect forester.post("/disturbances/{first}/withdraw", "").status() == 204
    expect forester.post("/disturbances/{first}/withdraw", "").status() == 409
    expect forester.get("/disturbances/{first}").text_at("withdrawn.by") == "fay"
    second = plan_for(forester, 2028, "[0,2],[0,3]")

    move_clock(day * 365)
    expect log_in("fay").post("/disturbances/{second}/withdraw", "").status() == 403
    expect log_in("eve").post("/disturbances/{second}/withdraw", "").status() == 204
    expect log_in("con").get("/basins").json_at("basins.0.open_cells") == "0.0000"
  })
}

test "approved work is on hold for as long as it wouldn't be approved again" {
  with_server(() => {
    Department { council, ecologist, forester, contractor } = department(coast_map, coast_caps)
    soon = "/disturbances/{plan_for(forester, 2028, "[0,0]")}"
    later = "/disturbances/{plan_for(forester, 2040, "[0,1]")}"

    expect forester.post("/fires", at(2027, "[1,0],[1,1],[1,2]")).status() == 201
    expect contractor.get(soon).text_at("hold") == "over_cap"
    expect contractor.get(later).text_at("status") == "approved"
    held = contractor.get("/disturbances?status=on_hold")
    expect held.int_at("disturbances.size") == 1 and held.int_at("disturbances.0.year") == 2028

    area = protect(council, "[0,1]", "camas").text_at("id")
    expect contractor.get(later).text_at("hold") == "protected"
    expect council.delete("/protected-areas/{area}").status() == 204
    expect contractor.get(later).text_at("status") == "approved"

    expect ecologist.put("/map", coast_map.replace("[2,2,2,2,2]", "[2,null,2,2,2]")).status() == 204
    expect contractor.get(later).text_at("hold") == "off_map"

    move_clock(day * 365 * 2)
    expect log_in("con").get(soon).text_at("status") == "past"
  })
}

test "a list by status has each such record once, whatever lies between them" {
  with_server(() => {
    Department { ecologist, forester, .. } = department(coast_map)
    var ids = Map<Text, List<Text>>()
    for _ in 0..2 {
      for status in ["observed", "withdrawn", "past", "approved"] {
        reply = match status {
          "past" => forester.post("/proposals", at(2027, "[0,0]"))
          "approved" => forester.post("/proposals", at(2028, "[0,0]"))
          else => forester.post("/fires", at(2027, "[0,0]"))
        }

        ids.get_or_insert(status, []).push(reply.text_at("id"))
      }
    }

    for id in ids["withdrawn"] {
      expect ecologist.post("/disturbances/{id}/withdraw", "").status() == 204
    }

    move_clock(day * 365)
    contractor = log_in("con")
    for status, expected in ids {
      path = "/disturbances?status={status}&limit=1"
      first = contractor.get(path)
      second = contractor.get("{path}&from={first.text_at("next")}")
      expect [first.text_at("disturbances.0.id"), second.text_at("disturbances.0.id")] == expected
      expect second.text_at("disturbances.0.status") == status and second.json_at("next") == "null"
    }
  })
}

fn propose_once(forester: TestClient, column: Int) -> Reply {
  forester.with_header("idempotency-key", "key-{column}")
    .post("/proposals", at(2028, "[0,{column}]"))
}

// This runs with a crash, a power loss or a disk fault at each write and sync in turn.
test "whatever fails, an approval is kept, a retry doesn't double it, and the cap holds" {
  set_time_limit(5m)
  with_server(() => {
    forester = department(coast_map, coast_caps).forester
    replies = simulate(() => tasks.map_index(3, column => propose_once(forester, column)))

    saved = forester.get("/disturbances")
    for reply in replies {
      if reply.end is :status(201) { expect saved.contains(reply.text_at("id")) }
    }

    retries = tasks.map_index(3, column => propose_once(forester, column).status())
    expect retries.sorted() == [201, 201, 409]
    expect forester.get("/disturbances").int_at("disturbances.size") == 2
    expect forester.get("/basins?year=2028").json_at("basins.1.room_cells") == "0.0000"
  })
}

// Sends each route a request that works, for the next two tests to copy and vary. Everyone shares
// one forest, so each "customer" is just another set of colleagues.
fn set_up_colleagues(name: Str) -> Customer {
  admin = log_in("admin")
  (council, ecologist) =
    (joined("{name}-council", :council), joined("{name}-ecologist", :ecologist))
  (forester, contractor) =
    (joined("{name}-forester", :forester), joined("{name}-contractor", :contractor))
  invitation = invite(admin, "{name}-spare", :contractor)
  _ = accept(invitation, "{name}-spare")
  spare_id = invitation.text_at("id")
  _ = admin.put("/people/{spare_id}/role", `{"role":"council"}`)
  _ = log_in("{name}-spare").post(
    "/password",
    json.object()
      .put("old_password", "{name}-spare's long password")
      .put("new_password", "{name}-spare's long password")
      .finish(),
  )
  former = log_in("{name}-spare")
  _ = admin.delete("/people/{spare_id}")

  _ = ecologist.put("/map?resize=true", coast_map)
  _ = ecologist.put("/regrowth", `{"harvest":[100,50,0],"road":[100],"fire":[100,0]}`)
  _ = ecologist.post("/history", kind_at("road", 1990, "[1,4]"))
  _ = council.put("/caps/Coast", `{"percent":40}`)
  _ = council.delete("/caps/Coast")
  _ = council.put("/caps/Creek", `{"percent":40}`)
  _ = protect(council, "[1,3]", "camas")
  _ = forester.post("/fires", at(2027, "[2,0]"))
  _ = forester.post("/checks", at(2030, "[0,0]"))
  _ = forester.post("/proposals", at(2030, "[0,0]"))
  plan = plan_for(forester, 2031, "[2,1]")
  _ = forester.post("/disturbances/{plan}/withdraw", "")
  (moving, going) = (plan_for(forester, 2032, "[2,2]"), plan_for(forester, 2033, "[2,3]"))
  _ = revise(forester, [changed(moving, `"year":2034,"cells":[[2,1]]`), withdrawal(going)])

  // Each role is refused every write but these, including any that's added later.
  writes_except = "POST PUT DELETE /* except /checks /join /login /logout /password"
  Customer {
    people: [admin, council, ecologist, forester, contractor],
    refused: [
      (admin, "{writes_except} /people/*"),
      (council, "{writes_except} /caps/* /protected-areas/* /fires"),
      (ecologist, "{writes_except} /map /regrowth /history /fires /disturbances/:id/withdraw"),
      (forester, "{writes_except} /proposals /revisions /fires /disturbances/:id/withdraw"),
      (contractor, writes_except),
      (contractor, "GET /people"),
      (former, "/* except /join /login /healthz"),
    ],
  }
}

test "each route refuses the roles that may not use it, and anyone who has been removed" {
  set_time_limit(10m)
  access_test.run(with_server, set_up_colleagues, [:shared("/*")])
}

// This sends thousands of generated requests, and fails if one breaks a rule in state.stet, causes
// a panic or gets a 500.
test "no sequence of requests breaks a rule" (seed: request_search.Seed) {
  set_time_limit(5m)
  request_search.run(with_server, seed, set_up_colleagues)
}

// Moves the server's clock to this far from the start of 2028, UTC.
fn move_to_new_year(offset: Duration) {
  // The server's own clock is the one that signs a record.
  fire = log_in("eve").post("/fires", at(2027, "[2,4]")).text_at("id")
  signed = log_in("eve").get("/disturbances/{fire}").text_at("recorded.at")
  now = time.parse(signed) else panic("a signature has a time")
  new_year = time.parse("2028-01-01T00:00:00Z") else panic("that's a time")
  move_clock(new_year + offset - now)
}

test "at midnight UTC at New Year, a plan for that year passes out of the foresters' hands" {
  with_server(() => {
    planner = department(coast_map, coast_caps).forester
    plans = ["[0,0]", "[0,1]"].map(cell => plan_for(planner, 2028, cell))
    ending = plan_for(planner, 2027, "[2,0]")

    move_to_new_year(-5s)
    (forester, ecologist) = (log_in("fay"), log_in("eve"))
    expect ecologist.post("/disturbances/{plans[0]}/withdraw", "").status() == 403
    expect forester.post("/disturbances/{plans[0]}/withdraw", "").status() == 204
    expect forester.get("/disturbances/{ending}").text_at("status") == "approved"
    expect forester.get("/disturbances?status=past").int_at("disturbances.size") == 0

    wait(5s)
    expect forester.get("/disturbances/{ending}").text_at("status") == "past"
    expect forester.get("/disturbances?status=past").text_at("disturbances.0.id") == ending
    expect forester.get("/disturbances/{plans[1]}").text_at("status") == "approved"
    expect forester.post("/disturbances/{plans[1]}/withdraw", "").status() == 403
    expect ecologist.post("/disturbances/{plans[1]}/withdraw", "").status() == 204
  })
}

test "the years that may be proposed and recorded move on at midnight UTC at New Year" {
  with_server(() => {
    _ = department(coast_map)
    move_to_new_year(-5s)
    (forester, ecologist) = (log_in("fay"), log_in("eve"))
    for year in [2027, 2028] {
      expect forester.get("/basins").int_at("year") == year
      for path in ["/checks", "/proposals"] {
        expect forester.post(path, at(year - 1, "[0,0]")).text_at("error") == "bad_year"
        expect forester.post(path, at(year, "[0,0]")).text_at("verdict") == "fits"
        expect forester.post(path, at(year + 100, "[0,0]")).text_at("verdict") == "fits"
        expect forester.post(path, at(year + 101, "[0,0]")).text_at("error") == "bad_year"
      }

      expect forester.post("/fires", at(year, "[0,0]")).status() == 201
      expect forester.post("/fires", at(year + 1, "[0,0]")).text_at("error") == "bad_year"
      expect ecologist.post("/history", kind_at("road", year, "[0,0]")).status() == 201
      expect ecologist.post("/history", kind_at("road", year + 1, "[0,0]")).status() == 400
      wait(5s)
    }
  })
}

test "a first year may be the planning limit, and one past it is only given after New Year" {
  with_server(() => {
    planner = department(coast_map, coast_caps).forester

    // Each of these fills Creek's cap, and takes three years to regrow.
    filled = plan_for(planner, 2124, "[0,0],[0,1]")
    stand = at(2125, "[0,2],[0,3]")
    for path in ["/checks", "/proposals"] {
      expect planner.post(path, stand).int_at("first_year") == 2127
    }

    expect planner.post("/disturbances/{filled}/withdraw", "").status() == 204
    expect planner.post("/proposals", at(2125, "[0,0],[0,1]")).status() == 201
    move_to_new_year(-5s)
    forester = log_in("fay")
    for first_year in ["null", "2128"] {
      for path in ["/checks", "/proposals"] {
        expect forester.post(path, stand).json_at("first_year") == first_year
      }

      wait(5s)
    }

    expect forester.post("/proposals", at(2128, "[0,2],[0,3]")).status() == 201
  })
}

test "plans are listed as `planned`, with no hold, only when that's asked for" {
  with_server(() => {
    Department { council, forester, contractor, .. } = department(readme_map, [("River", 20)])
    a = plan_for(forester, 2050, "[1,0]")
    b = plan_for(forester, 2060, "[1,1]")
    c = plan_for(forester, 2070, "[1,2]")
    expect forester.post("/disturbances/{c}/withdraw", "").status() == 204
    fire = forester.post("/fires", at(2027, "[0,0]")).text_at("id")
    expect protect(council, "[1,1]", "camas").status() == 201

    path = "/disturbances?status=planned"
    plans = contractor.get(path)
    expect listed(plans) == ["{a} planned -", "{b} planned -"] and not plans.body.contains("hold")
    expect plans.json_at("disturbances.0")
      == contractor.get("/disturbances").json_at("disturbances.0").replace("approved", "planned")
    expect anonymous().get(path).status() == 401

    first = contractor.get("{path}&limit=1")
    second = contractor.get("{path}&limit=1&from={first.text_at("next")}")
    expect listed(first) == ["{a} planned -"]
    expect listed(second) == ["{b} planned -"] and second.json_at("next") == "null"

    expect listed(contractor.get("/disturbances"))
      == ["{a} approved -", "{b} on_hold protected", "{c} withdrawn -", "{fire} observed -"]
    expect contractor.get("/disturbances/{a}").text_at("status") == "approved"
  })
}

test "a plan is listed as `planned` until its year has ended" {
  with_server(() => {
    planner = department(coast_map).forester
    ending = plan_for(planner, 2027, "[1,0]")
    coming = plan_for(planner, 2028, "[1,1]")

    move_to_new_year(-5s)
    contractor = log_in("con")
    expect listed(contractor.get("/disturbances?status=planned"))
      == ["{ending} planned -", "{coming} planned -"]

    wait(5s)
    expect listed(contractor.get("/disturbances?status=planned")) == ["{coming} planned -"]
    expect listed(contractor.get("/disturbances?status=past")) == ["{ending} past -"]
  })
}
