// What the tests in this folder share. They run the real server on a simulated network, disk and
// clock, from March 2027.
import json
import server/scenarios { Reply, TestClient, anonymous, as_user }
import /src/main
import /src/roles { Role }

pub fn with_server(scene: fn()) {
  scenarios.run(
    main.main,
    settings: ["ADMIN_NAME=admin", "ADMIN_PASSWORD=admin's long password"],
    scene,
  )
}

// Accounts.

pub fn try_log_in(name: Str, password: Str) -> Reply {
  anonymous().post("/login", json.object().put("name", name).put("password", password).finish())
}

pub fn log_in(name: Str) -> TestClient {
  as_user(name).with_login(try_log_in(name, "{name}'s long password"))
}

pub fn account_path(name: Str) -> Text {
  "/people/{try_log_in(name, "{name}'s long password").text_at("id")}"
}

pub fn invite(admin: TestClient, name: Str, role: Role) -> Reply {
  admin.post("/people", json.object().put("name", name).put("role", role.name).finish())
}

pub fn accept(invitation: Reply, name: Str) -> Reply {
  body =
    json.object().put("code", invitation.text_at("code")).put("password", "{name}'s long password")
  anonymous().post("/join", body.finish())
}

pub fn joined(name: Str, role: Role) -> TestClient {
  expect accept(invite(log_in("admin"), name, role), name).status() == 204
  log_in(name)
}

// Setting up a department.

pub const readme_tables = `{"harvest":[100,60,20,0],"road":[100],"fire":[100,100,50,0]}`

// Row 0 feeds Creek, and row 1 feeds River, which Creek flows into.
pub const readme_map =
  `{"streams":[{"code":1,"name":"River"},{"code":2,"name":"Creek","flows_into":"River"}],`
    + `"grid":[[2,2,2,2,2],[1,1,1,1,1]]}`

// Row 0 feeds Creek, and row 1 feeds Salmon River, which Creek flows into. Row 2 feeds Coast,
// except for its last cell.
pub const coast_map = """
  \{"streams":[
    \{"code":1,"name":"Salmon River"},
    \{"code":2,"name":"Creek","flows_into":"Salmon River"},
    \{"code":3,"name":"Coast"}],
  "grid":[[2,2,2,2,2],[1,1,1,1,1],[3,3,3,3,null]]}
  """

// With these, 3 of Salmon River's 10 cells may be open at once, and 2 of Creek's 5.
pub const coast_caps: List<(Text, Int)> = [("Salmon River", 30), ("Creek", 40)]

pub data Department {
  council: TestClient,
  ecologist: TestClient,
  forester: TestClient,
  contractor: TestClient,
}

// Makes a person for each role, and supplies README.md's tables, the map and its caps in percent.
pub fn department(map: Str, caps: [(Text, Int)] = []) -> Department {
  (ecologist, council) = (joined("eve", :ecologist), joined("cal", :council))
  expect ecologist.put("/map", map).status() == 204
  expect ecologist.put("/regrowth", readme_tables).status() == 204
  for (stream, percent) in caps {
    expect council.put("/caps/{stream.percent_encode()}", "\{\"percent\":{percent}}").status()
      == 204
  }

  Department {
    council,
    ecologist,
    forester: joined("fay", :forester),
    contractor: joined("con", :contractor),
  }
}

// This is set up as in README.md, so 3 of River's 10 cells may be open at once.
pub fn readme_department() -> Department { department(readme_map, [("River", 30)]) }

// Requests.

// Returns a request's body. `cells` is the inside of a JSON list.
pub fn at(year: Int, cells: Str) -> Text { "\{\"year\":{year},\"cells\":[{cells}]}" }

pub fn kind_at(kind: Str, year: Int, cells: Str) -> Text {
  "\{\"kind\":\"{kind}\",\"year\":{year},\"cells\":[{cells}]}"
}

// Gets a harvest approved, and returns its id.
pub fn plan_for(forester: TestClient, year: Int, cells: Str) -> Text {
  forester.post("/proposals", at(year, cells)).text_at("id")
}

pub fn protect(council: TestClient, cells: Str, reason: Str) -> Reply {
  council.post("/protected-areas", "\{\"cells\":[{cells}],\"reason\":{json.quote(reason)}}")
}

// Returns one of a revision's changes. `rest` is the inside of a JSON object.
pub fn changed(id: Str, rest: Str) -> Text { "\{\"id\":\"{id}\",{rest}}" }

pub fn moved(id: Str, year: Int) -> Text { changed(id, "\"year\":{year}") }

pub fn withdrawal(id: Str) -> Text { changed(id, `"withdraw":true`) }

pub fn revise(forester: TestClient, changes: [Text]) -> Reply {
  forester.post("/revisions", "\{\"changes\":[{changes.join(",")}]}")
}

// Replies.

// Returns each row of a list of disturbances as its id, its status and any hold.
pub fn listed(reply: Reply) -> List<Text> {
  expect reply.status() == 200
  json.parse(reply.body).at("disturbances").items().map<Text>(row => {
    "{row.at("id").text()} {row.at("status").text()} {row.at("hold").opt_text() else "-"}"
  })
}
