// The tests that try every route. Those of each feature are in scenes/.
import json
import server/access_test { Customer }
import server/request_search
import server/scenarios
import ./scenes/helpers {
  accept, at, changed, coast_map, invite, joined, kind_at, log_in, plan_for, protect, revise,
  with_server, withdrawal,
}

with scenarios

// Sends each route a request that works, for the next two tests to copy and vary. Everyone shares
// one forest, so each "customer" is just another set of colleagues.
fn set_up_colleagues(name: Str) -> Customer {
  admin = log_in("admin")
  (council, ecologist) =
    (joined("{name}-council", :council), joined("{name}-ecologist", :ecologist))
  (forester, contractor) =
    (joined("{name}-forester", :forester), joined("{name}-contractor", :contractor))
  invitation = invite(admin, "{name}-spare", :contractor)
  _ = accept(invitation, "{name}-spare")
  spare_id = invitation.text_at("id")
  _ = admin.put("/people/{spare_id}/role", `{"role":"council"}`)
  _ = log_in("{name}-spare").post(
    "/password",
    json.object()
      .put("old_password", "{name}-spare's long password")
      .put("new_password", "{name}-spare's long password")
      .finish(),
  )
  former = log_in("{name}-spare")
  _ = admin.delete("/people/{spare_id}")

  _ = ecologist.put("/map?resize=true", coast_map)
  _ = ecologist.put("/regrowth", `{"harvest":[100,50,0],"road":[100],"fire":[100,0]}`)
  _ = ecologist.post("/history", kind_at("road", 1990, "[1,4]"))
  _ = council.put("/caps/Coast", `{"percent":40}`)
  _ = council.delete("/caps/Coast")
  _ = council.put("/caps/Creek", `{"percent":40}`)
  _ = protect(council, "[1,3]", "camas")
  _ = forester.post("/fires", at(2027, "[2,0]"))
  _ = forester.post("/checks", at(2030, "[0,0]"))
  _ = forester.post("/proposals", at(2030, "[0,0]"))
  plan = plan_for(forester, 2031, "[2,1]")
  _ = forester.post("/disturbances/{plan}/withdraw", "")
  (moving, going) = (plan_for(forester, 2032, "[2,2]"), plan_for(forester, 2033, "[2,3]"))
  _ = revise(forester, [changed(moving, `"year":2034,"cells":[[2,1]]`), withdrawal(going)])

  // Each role is refused every write but these, including any that's added later.
  writes_except = "POST PUT DELETE /* except /checks /join /login /logout /password"
  Customer {
    people: [admin, council, ecologist, forester, contractor],
    refused: [
      (admin, "{writes_except} /people/*"),
      (council, "{writes_except} /caps/* /protected-areas/* /fires"),
      (ecologist, "{writes_except} /map /regrowth /history /fires /disturbances/:id/withdraw"),
      (forester, "{writes_except} /proposals /revisions /fires /disturbances/:id/withdraw"),
      (contractor, writes_except),
      (contractor, "GET /people"),
      (former, "/* except /join /login /healthz"),
    ],
  }
}

test "each route refuses the roles that may not use it, and anyone who has been removed" {
  set_time_limit(10m)
  access_test.run(with_server, set_up_colleagues, [:shared("/*")])
}

// This sends thousands of generated requests, and fails if one breaks `State.rules`, causes a panic
// or gets a 500.
test "no sequence of requests breaks a rule" (seed: request_search.Seed) {
  set_time_limit(5m)
  request_search.run(with_server, seed, set_up_colleagues)
}
