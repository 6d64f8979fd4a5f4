// Proposing and checking harvests and roads.
import tasks
import server/scenarios { Reply, TestClient }
import ./helpers {
  Department, at, coast_caps, coast_map, department, kind_at, readme_department, with_server,
}

with scenarios

test "a harvest that fits is approved, with the room that's left in each basin downstream" {
  with_server(() => {
    Department { forester, contractor, .. } = department(coast_map, coast_caps)
    expected = `{"verdict":"fits","first_year":2028,"basins":[`
      + `{"stream":"Salmon River","cap_percent":30.00,"tightest_year":2028,"room_cells":2.0000},`
      + `{"stream":"Creek","cap_percent":40.00,"tightest_year":2028,"room_cells":1.0000}]}`
    expect contractor.post("/checks", at(2028, "[0,0]")).body == expected
    expect contractor.post("/proposals", at(2028, "[0,0]")).status() == 403
    expect contractor.get("/disturbances").int_at("disturbances.size") == 0

    approved = forester.post("/proposals", at(2028, "[0,0],[0,0]"))
    expect approved.status() == 201 and approved.json_at("basins.1.room_cells") == "1.0000"
    expect contractor.get("/disturbances/{approved.text_at("id")}").text_at("status") == "approved"

    expect forester.post("/checks", at(2028, "[1,0]")).int_at("basins.size") == 1
    expect forester.post("/proposals", at(2028, "[2,0],[2,1],[2,2],[2,3]")).status() == 201
  })
}

test "a harvest that fits its own creek but not the river is told the first year that fits" {
  with_server(() => {
    Department { forester, .. } = department(coast_map, coast_caps)
    expect forester.post("/proposals", at(2028, "[1,0],[1,1],[1,2]")).status() == 201

    refused = forester.post("/proposals", at(2028, "[0,0],[0,1]"))
    expect refused.status() == 409 and refused.text_at("error") == "over_cap"
    expect refused.json_at("basins.0.room_cells") == "-2.0000"
    expect refused.json_at("basins.1.room_cells") == "0.0000"
    expect refused.int_at("first_year") == 2030

    expect forester.post("/proposals", at(2029, "[0,0],[0,1]")).status() == 409
    expect forester.post("/proposals", at(2030, "[0,0],[0,1]")).status() == 201
    expect forester.get("/disturbances").int_at("disturbances.size") == 2
  })
}

test "a road has to fit too, and since it never regrows, it can rule a harvest out for good" {
  with_server(() => {
    Department { forester, .. } = department(coast_map, coast_caps)
    expect forester.post("/proposals", kind_at("road", 2027, "[0,0],[0,1],[0,2]")).status() == 409
    expect forester.post("/proposals", kind_at("road", 2027, "[0,0],[0,1]")).status() == 201
    expect forester.post("/proposals", at(2027, "[0,2]")).json_at("first_year") == "null"
  })
}

test "two plans may share a cell in one year" {
  with_server(() => {
    forester = department(coast_map, coast_caps).forester
    expect forester.post("/proposals", at(2028, "[1,0],[1,1]")).status() == 201
    expect forester.post("/proposals", at(2028, "[1,1],[1,2]")).status() == 201
  })
}

test "salvage on burned ground waits until its basin is back under its cap" {
  with_server(() => {
    forester = readme_department().forester
    expect forester.post("/fires", at(2027, "[0,0],[0,1],[0,2],[0,3]")).status() == 201

    early = forester.post("/checks", at(2028, "[0,0]"))
    expect early.text_at("verdict") == "over_cap" and early.int_at("first_year") == 2029
    expect early.json_at("basins.0.room_cells") == "-1.0000"

    later = forester.post("/checks", at(2029, "[0,0]"))
    expect later.text_at("verdict") == "fits" and later.json_at("basins.0.room_cells") == "0.5000"
  })
}

test "a proposal that can't be judged is refused" {
  with_server(() => {
    Department { forester, .. } = department(coast_map, coast_caps)
    for path in ["/checks", "/proposals"] {
      expect forester.post(path, at(2026, "[0,0]")).text_at("error") == "bad_year"
      expect forester.post(path, at(2128, "[0,0]")).text_at("error") == "bad_year"
      expect forester.post(path, at(2127, "[0,0]")).text_at("verdict") == "fits"
      expect forester.post(path, at(2027, "[2,4]")).text_at("error") == "off_map"
      expect forester.post(path, at(2027, "[0,5]")).text_at("error") == "off_map"
      expect forester.post(path, at(2027, "[0,-1]")).status() == 400
      expect forester.post(path, kind_at("fire", 2027, "[0,0]")).status() == 400
    }
  })
}

test "of three proposals at once for the last of the room, only one is approved" {
  with_server(() => {
    Department { forester, .. } = department(coast_map, coast_caps)
    statuses = simulate(only: [], () => tasks.map_index(3, column => {
      forester.post("/proposals", at(2028, "[0,{column}],[1,{column}]")).status()
    }))

    expect statuses.sorted() == [201, 409, 409]
  })
}

fn propose_once(forester: TestClient, column: Int) -> Reply {
  forester.with_header("idempotency-key", "key-{column}")
    .post("/proposals", at(2028, "[0,{column}]"))
}

// This runs with a crash, a power loss or a disk fault at each write and sync in turn.
test "whatever fails, an approval is kept, a retry doesn't double it, and the cap holds" {
  set_time_limit(5m)
  with_server(() => {
    forester = department(coast_map, coast_caps).forester
    replies = simulate(() => tasks.map_index(3, column => propose_once(forester, column)))

    saved = forester.get("/disturbances")
    for reply in replies {
      if reply.end is :status(201) { expect saved.contains(reply.text_at("id")) }
    }

    retries = tasks.map_index(3, column => propose_once(forester, column).status())
    expect retries.sorted() == [201, 201, 409]
    expect forester.get("/disturbances").int_at("disturbances.size") == 2
    expect forester.get("/basins?year=2028").json_at("basins.1.room_cells") == "0.0000"
  })
}
