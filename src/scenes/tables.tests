// The ecologists' regrowth tables.
import server/scenarios { kill, start }
import ./helpers {
  Department, at, department, joined, readme_department, readme_map, readme_tables, with_server,
}

with scenarios

test "regrowth tables are checked, and outlast a crash" {
  with_server(() => {
    eve = joined("eve", :ecologist)
    expect eve.get("/regrowth").json_at("harvest") == "[100.00]"
    for bad in ["[]", "[50,60]", "[100.01]", "[-1]", "[0.001]"] {
      expect eve.put("/regrowth", `{"road":[100],"fire":[100],"harvest":` + bad + "}").status()
        == 400
    }

    expect eve.put("/regrowth", `{"harvest":[100,50,0],"road":[100],"fire":[80]}`).status() == 204
    kill()
    start([])
    expect eve.get("/regrowth").json_at("harvest") == "[100.00,50.00,0.00]"
  })
}

test "a table in fractions is refused, so it can't switch the caps off" {
  with_server(() => {
    Department { ecologist, forester, .. } = department(readme_map, [("River", 20)])
    fractions = `{"harvest":[1,0.6,0],"road":[100],"fire":[100,0]}`
    refused = ecologist.put("/regrowth", fractions)
    expect refused.status() == 400 and refused.text_at("message").contains("harvest")
    expect refused.text_at("message").contains("percents, with 100 for fully open")
    expect forester.put("/regrowth", fractions).status() == 403
    expect ecologist.get("/regrowth").body
      == `{"harvest":[100.00,60.00,20.00,0.00],"road":[100.00],"fire":[100.00,100.00,50.00,0.00]}`

    answer = forester.post(
      "/checks",
      at(2050, "[0,0],[0,1],[0,2],[0,3],[0,4],[1,0],[1,1],[1,2],[1,3],[1,4]"),
    )
    expect answer.text_at("verdict") == "over_cap" and answer.json_at("first_year") == "null"
    expect answer.text_at("basins.0.stream") == "River"
    expect answer.json_at("basins.0.room_cells") == "-8.0000"
  })
}

test "each table has to begin above 1, and its later entries may be as low as 0" {
  with_server(() => {
    ecologist = readme_department().ecologist
    for (kind, was, low) in [("road", "[100]", "[1]"), ("fire", "[100,100,50,0]", "[0]")] {
      refused = ecologist.put("/regrowth", readme_tables.replace(was, low))
      expect refused.status() == 400
      expect ["harvest", "road", "fire"].filter(name => refused.contains(name)) == [kind]
    }

    for harvest in ["[1.01,0]", "[100,1,0.5,0]", "[100,60,20,0]"] {
      tables = readme_tables.replace("[100,60,20,0]", harvest)
      expect ecologist.put("/regrowth", tables).status() == 204
    }
  })
}
