// Each disturbance's status, through withdrawals and holds, and the lists that go by it.
import server/scenarios { anonymous, day, move_clock }
import ./helpers {
  Department, at, coast_caps, coast_map, department, listed, log_in, plan_for, protect, readme_map,
  with_server,
}

with scenarios

test "withdrawing a plan frees its room, but once its year has begun that takes an ecologist" {
  with_server(() => {
    forester = department(coast_map, coast_caps).forester
    first = plan_for(forester, 2028, "[0,0],[0,1]")
    expect forester.post("/proposals", at(2028, "[0,2],[0,3]")).status() == 409
    expect forester.post("/disturbances/{first}/withdraw", "").status() == 204
    expect forester.post("/disturbances/{first}/withdraw", "").status() == 409
    expect forester.get("/disturbances/{first}").text_at("withdrawn.by") == "fay"
    second = plan_for(forester, 2028, "[0,2],[0,3]")

    move_clock(day * 365)
    expect log_in("fay").post("/disturbances/{second}/withdraw", "").status() == 403
    expect log_in("eve").post("/disturbances/{second}/withdraw", "").status() == 204
    expect log_in("con").get("/basins").json_at("basins.0.open_cells") == "0.0000"
  })
}

test "approved work is on hold for as long as it wouldn't be approved again" {
  with_server(() => {
    Department { council, ecologist, forester, contractor } = department(coast_map, coast_caps)
    soon = "/disturbances/{plan_for(forester, 2028, "[0,0]")}"
    later = "/disturbances/{plan_for(forester, 2040, "[0,1]")}"

    expect forester.post("/fires", at(2027, "[1,0],[1,1],[1,2]")).status() == 201
    expect contractor.get(soon).text_at("hold") == "over_cap"
    expect contractor.get(later).text_at("status") == "approved"
    held = contractor.get("/disturbances?status=on_hold")
    expect held.int_at("disturbances.size") == 1 and held.int_at("disturbances.0.year") == 2028

    area = protect(council, "[0,1]", "camas").text_at("id")
    expect contractor.get(later).text_at("hold") == "protected"
    expect council.delete("/protected-areas/{area}").status() == 204
    expect contractor.get(later).text_at("status") == "approved"

    expect ecologist.put("/map", coast_map.replace("[2,2,2,2,2]", "[2,null,2,2,2]")).status() == 204
    expect contractor.get(later).text_at("hold") == "off_map"

    move_clock(day * 365 * 2)
    expect log_in("con").get(soon).text_at("status") == "past"
  })
}

test "a list by status has each such record once, whatever lies between them" {
  with_server(() => {
    Department { ecologist, forester, .. } = department(coast_map)
    var ids = Map<Text, List<Text>>()
    for _ in 0..2 {
      for status in ["observed", "withdrawn", "past", "approved"] {
        reply = match status {
          "past" => forester.post("/proposals", at(2027, "[0,0]"))
          "approved" => forester.post("/proposals", at(2028, "[0,0]"))
          else => forester.post("/fires", at(2027, "[0,0]"))
        }

        ids.get_or_insert(status, []).push(reply.text_at("id"))
      }
    }

    for id in ids["withdrawn"] {
      expect ecologist.post("/disturbances/{id}/withdraw", "").status() == 204
    }

    move_clock(day * 365)
    contractor = log_in("con")
    for status, expected in ids {
      path = "/disturbances?status={status}&limit=1"
      first = contractor.get(path)
      second = contractor.get("{path}&from={first.text_at("next")}")
      expect [first.text_at("disturbances.0.id"), second.text_at("disturbances.0.id")] == expected
      expect second.text_at("disturbances.0.status") == status and second.json_at("next") == "null"
    }
  })
}

test "plans are listed as `planned`, with no hold, only when that's asked for" {
  with_server(() => {
    Department { council, forester, contractor, .. } = department(readme_map, [("River", 20)])
    a = plan_for(forester, 2050, "[1,0]")
    b = plan_for(forester, 2060, "[1,1]")
    c = plan_for(forester, 2070, "[1,2]")
    expect forester.post("/disturbances/{c}/withdraw", "").status() == 204
    fire = forester.post("/fires", at(2027, "[0,0]")).text_at("id")
    expect protect(council, "[1,1]", "camas").status() == 201

    path = "/disturbances?status=planned"
    plans = contractor.get(path)
    expect listed(plans) == ["{a} planned -", "{b} planned -"] and not plans.body.contains("hold")
    expect plans.json_at("disturbances.0")
      == contractor.get("/disturbances").json_at("disturbances.0").replace("approved", "planned")
    expect anonymous().get(path).status() == 401

    first = contractor.get("{path}&limit=1")
    second = contractor.get("{path}&limit=1&from={first.text_at("next")}")
    expect listed(first) == ["{a} planned -"]
    expect listed(second) == ["{b} planned -"] and second.json_at("next") == "null"

    expect listed(contractor.get("/disturbances"))
      == ["{a} approved -", "{b} on_hold protected", "{c} withdrawn -", "{fire} observed -"]
    expect contractor.get("/disturbances/{a}").text_at("status") == "approved"
  })
}
