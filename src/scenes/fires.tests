// Recording fires and past work.
import server/scenarios
import ./helpers { Department, at, coast_map, department, kind_at, readme_department, with_server }

with scenarios

test "a fire is recorded with each of its cells once, even one that feeds no stream" {
  with_server(() => {
    Department { forester, contractor, .. } = department(coast_map)
    id = forester.post("/fires", at(2027, "[2,4],[0,1],[0,1]")).text_at("id")
    fire = contractor.get("/disturbances/{id}")
    expect fire.json_at("cells") == "[[0,1],[2,4]]" and fire.int_at("cell_count") == 2
    expect fire.text_at("recorded.by") == "fay" and fire.text_at("status") == "observed"

    expect forester.post("/fires", at(2028, "[0,0]")).text_at("error") == "bad_year"
    expect forester.post("/fires", at(2027, "[3,0]")).text_at("error") == "off_map"
    expect forester.post("/fires", at(2027, "")).status() == 400
    expect contractor.post("/fires", at(2027, "[0,0]")).status() == 403
  })
}

test "a fire that runs off the grid is refused whole, and the refusal names a cell" {
  with_server(() => {
    forester = department(coast_map).forester
    refused = forester.post("/fires", at(2027, "[0,4],[0,5]"))
    expect refused.status() == 400 and refused.text_at("message").contains("[0,5]")
    expect forester.get("/disturbances").int_at("disturbances.size") == 0
  })
}

test "a fire or past work with a mistyped year is refused, and one from 1800 on is recorded" {
  with_server(() => {
    Department { ecologist, forester, contractor, .. } = readme_department()
    burned = "[0,0],[0,1],[0,2]"
    for year in [27, 1027, 1799, 0, -27] {
      fire = forester.post("/fires", at(year, burned))
      harvest = ecologist.post("/history", kind_at("harvest", year, burned))
      for refused in [fire, harvest] {
        expect refused.status() == 400 and refused.text_at("error") == "bad_year"
        expect refused.text_at("message").contains("1800")
      }
    }

    expect forester.get("/disturbances").int_at("disturbances.size") == 0
    expect contractor.post("/fires", at(27, burned)).status() == 403
    for year in [1800, 2027] {
      expect forester.post("/fires", at(year, burned)).status() == 201
    }

    refused = forester.post("/proposals", at(2028, "[1,0],[1,1],[1,2]"))
    expect refused.status() == 409 and refused.int_at("first_year") == 2030
    expect refused.json_at("basins.0.room_cells") == "-3.0000"
  })
}

test "a fire is recorded even when it breaks a cap, and counts less as it regrows" {
  with_server(() => {
    Department { council, forester, contractor, .. } = department(coast_map)
    expect council.put("/caps/Salmon%20River", `{"percent":25}`).status() == 204
    expect forester.post("/fires", at(2027, "[0,0],[0,1],[0,2],[1,0]")).status() == 201

    basins = contractor.get("/basins")
    expect basins.json_at("basins.0")
      == `{"stream":"Salmon River","flows_into":null,"cells":10,`
        + `"open_cells":4.0000,"open_percent":40.00,"peak_year":2027,"peak_cells":4.0000,`
        + `"cap_percent":25.00,"room_cells":-1.5000}`
    expect basins.json_at("basins.1.open_percent") == "60.00"
    expect basins.json_at("basins.1.room_cells") == "null"
    expect basins.json_at("basins.2.open_percent") == "0.00"
    expect contractor.get("/basins?year=2029").json_at("basins.0.room_cells") == "0.5000"

    expect forester.post("/fires", at(2027, "[0,0],[1,1]")).status() == 201
    expect contractor.get("/basins").json_at("basins.0.open_cells") == "5.0000"
  })
}

test "a fire that's reported twice counts twice as it regrows, until one report is withdrawn" {
  with_server(() => {
    Department { ecologist, forester, .. } = readme_department()
    fire = at(2027, "[0,0],[0,1],[0,2]")
    expect forester.post("/fires", fire).status() == 201
    second = ecologist.post("/fires", fire).text_at("id")
    for year in [2027, 2029] {
      expect forester.get("/basins?year={year}").json_at("basins.0.open_cells") == "3.0000"
    }

    stand = at(2029, "[1,0]")
    twice = forester.post("/checks", stand)
    expect twice.text_at("verdict") == "over_cap" and twice.int_at("first_year") == 2030
    expect twice.json_at("basins.0.room_cells") == "-1.0000"

    expect ecologist.post("/disturbances/{second}/withdraw", "").status() == 204
    once = forester.post("/checks", stand)
    expect once.text_at("verdict") == "fits" and once.json_at("basins.0.room_cells") == "0.5000"
  })
}

test "only an ecologist records past work, and the list comes in pages" {
  with_server(() => {
    Department { ecologist, forester, .. } = department(coast_map)
    expect forester.post("/history", kind_at("harvest", 2026, "[0,0]")).status() == 403
    expect ecologist.post("/history", kind_at("road", 1950, "[0,0]")).status() == 201
    expect ecologist.post("/history", kind_at("harvest", 2026, "[0,0]")).status() == 201

    first = forester.get("/disturbances?limit=1")
    second = forester.get("/disturbances?limit=1&from={first.text_at("next")}")
    expect first.text_at("disturbances.0.kind") == "road"
    expect second.text_at("disturbances.0.kind") == "harvest" and second.json_at("next") == "null"
  })
}
