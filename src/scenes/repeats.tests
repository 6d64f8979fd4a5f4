// Writes that are sent again with the same Idempotency-Key.
import server/scenarios
import ./helpers {
  Department, accept, account_path, at, invite, listed, log_in, plan_for, protect,
  readme_department, with_server,
}

with scenarios

test "a repeated invitation is saved once, and its code is never sent again" {
  with_server(() => {
    admin = log_in("admin")
    first = invite(admin.with_header("idempotency-key", "one"), "new", :forester)
    repeat = invite(admin.with_header("idempotency-key", "one"), "new", :forester)
    expect first.status() == 201
    expect repeat.status() == 409 and repeat.text_at("error") == "already_done"
    expect not repeat.contains(first.text_at("code"))

    people = admin.get("/people")
    expect people.int_at("people.size") == 2 and people.contains(first.text_at("id"))

    again = invite(admin.with_header("idempotency-key", "two"), "new", :forester)
    expect again.status() == 201 and again.text_at("id") == first.text_at("id")
    expect accept(first, "new").status() == 403 and accept(again, "new").status() == 204
  })
}

test "a repeated proposal gets its first reply if that was saved, and is judged again if not" {
  with_server(() => {
    Department { council, forester, .. } = readme_department()
    keyed = forester.with_header("idempotency-key", "one")
    first = keyed.post("/proposals", at(2028, "[0,0]"))
    repeat = keyed.post("/proposals", at(2028, "[0,0]"))
    expect first.status() == 201 and repeat.status() == 201 and repeat.body == first.body
    other = keyed.post("/proposals", at(2028, "[0,1]"))
    expect other.status() == 409 and other.text_at("error") == "key_reused"
    expect listed(forester.get("/disturbances")) == ["{first.text_at("id")} approved -"]

    retried = forester.with_header("idempotency-key", "two")
    large = at(2028, "[1,0],[1,1],[1,2]")
    for _ in 0..2 {
      expect retried.post("/proposals", large).text_at("error") == "over_cap"
    }

    expect council.delete("/caps/River").status() == 204
    expect retried.post("/proposals", large).status() == 201
  })
}

test "a repeat gets the first reply even once its plan is withdrawn and its cell protected" {
  with_server(() => {
    Department { council, forester, .. } = readme_department()
    keyed = forester.with_header("idempotency-key", "one")
    first = keyed.post("/proposals", at(2028, "[0,0]"))
    plan = first.text_at("id")
    expect forester.post("/disturbances/{plan}/withdraw", "").status() == 204
    expect protect(council, "[0,0]", "camas").status() == 201

    repeat = keyed.post("/proposals", at(2028, "[0,0]"))
    expect first.status() == 201 and repeat.status() == 201 and repeat.body == first.body
    expect listed(forester.get("/disturbances")) == ["{plan} withdrawn -"]
  })
}

test "a repeat from someone who has since been demoted says so, and the write stays" {
  with_server(() => {
    admin = log_in("admin")
    forester = readme_department().forester.with_header("idempotency-key", "one")
    plan = plan_for(forester, 2028, "[0,0]")
    expect admin.put("{account_path("fay")}/role", `{"role":"contractor"}`).status() == 204
    repeat = forester.post("/proposals", at(2028, "[0,0]"))
    expect repeat.status() == 409 and repeat.text_at("error") == "role_lowered"
    expect listed(admin.get("/disturbances")) == ["{plan} approved -"]
  })
}
