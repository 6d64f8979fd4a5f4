// Protecting an area, and who is shown why.
import server/scenarios { anonymous }
import server/two_worlds
import ./helpers {
  Department, at, coast_caps, coast_map, department, kind_at, log_in, plan_for, protect,
  with_server,
}

with scenarios

test "no work is approved in a protected area until the council lifts it, but a fire is recorded" {
  with_server(() => {
    Department { council, forester, .. } = department(coast_map, coast_caps)
    expect protect(forester, "[0,1]", "burial ground").status() == 403
    expect protect(council, "[9,9]", "burial ground").status() == 400
    id = protect(council, "[0,1],[2,4]", "burial ground").text_at("id")

    for kind in ["harvest", "road"] {
      refused = forester.post("/proposals", kind_at(kind, 2040, "[0,0],[0,1]"))
      expect refused.status() == 409 and refused.text_at("error") == "protected"
      expect refused.json_at("protected_cells") == "[[0,1]]"
        and refused.json_at("first_year") == "null"
    }

    expect forester.post("/fires", at(2027, "[0,1]")).status() == 201
    expect council.delete("/protected-areas/{id}").status() == 204
    expect council.delete("/protected-areas/{id}").status() == 404
    expect forester.post("/proposals", at(2040, "[0,0],[0,1]")).status() == 201
  })
}

test "staff are shown why an area is protected, and contractors only where it is" {
  with_server(() => {
    Department { council, ecologist, forester, contractor } = department(coast_map)
    id = protect(council, "[0,1]", "burial ground").text_at("id")
    for path in ["/protected-areas", "/protected-areas/{id}"] {
      for staff in [council, ecologist, forester] {
        expect staff.get(path).contains("burial ground")
      }

      for other in [contractor, log_in("admin")] { expect not other.get(path).contains("reason") }
    }

    expect contractor.get("/protected-areas/{id}").json_at("cells") == "[[0,1]]"
  })
}

// This runs in two worlds that differ only in the reason, and tries every route in both.
test "nothing that a contractor is sent depends on why an area is protected" {
  set_time_limit(5m)
  two_worlds.run(with_server, worlds => {
    Department { council, forester, contractor, .. } = department(coast_map, coast_caps)
    plan = plan_for(forester, 2030, "[0,1]")
    expect protect(council, "[1,0]", "camas").status() == 201
    _ = worlds.secretly_either(
      owner: council,
      outsiders: [contractor, anonymous()],
      () => protect(council, "[0,1]", "burial ground"),
      () => protect(council, "[0,1]", "eagles nest here in most years"),
    )
    expect contractor.post("/checks", at(2030, "[0,1]")).text_at("verdict") == "protected"
    expect contractor.get("/disturbances/{plan}").text_at("hold") == "protected"

    // The proof in privacy.stet doesn't cover how the areas are ordered and paged.
    expect protect(council, "[1,1]", "cedar grove").status() == 201
    var from = ""
    for _ in 0..2 {
      from = contractor.get("/protected-areas?limit=1&from={from}").text_at("next")
    }

    expect contractor.get("/protected-areas?limit=1&from={from}").json_at("next") == "null"

    // Each of these is in just one of the two reasons, and "al" is in Salmon River too.
    for text in ["burial", "eagles", "al"] {
      worlds.also_get(["/protected-areas?q={text}", "/protected-areas?q={text}&limit=2"])
    }
  })
}
