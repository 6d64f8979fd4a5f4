// Invitations, passwords and roles, and how one admin shuts out another.
import tasks
import server/scenarios { TestClient, start }
import ./helpers {
  Department, accept, account_path, invite, joined, log_in, plan_for, protect, readme_department,
  readme_tables, try_log_in, with_server,
}

with scenarios

test "an invitation works once, and the admin can change a role or remove its holder" {
  with_server(() => {
    admin = log_in("admin")
    invitation = invite(admin, "eve", :ecologist)
    expect accept(invitation, "eve").status() == 204
    expect accept(invitation, "thief").status() == 403
    expect invite(admin, "second", :admin).status() == 400

    (eve, id) = (log_in("eve"), invitation.text_at("id"))
    tables = `{"harvest":[100],"road":[100],"fire":[100]}`
    expect eve.put("/regrowth", tables).status() == 204
    expect invite(eve, "friend", :council).status() == 403

    expect admin.put("/people/{id}/role", `{"role":"forester"}`).status() == 204
    expect admin.get("/people").text_at("people.1.role") == "forester"
    expect eve.put("/regrowth", tables).status() == 403

    expect admin.delete("/people/{id}").status() == 204
    expect eve.get("/regrowth").status() == 401
  })
}

test "a new password replaces the old one" {
  with_server(() => {
    change = `{"old_password":"eve's long password","new_password":"quite another one"}`
    expect joined("eve", :ecologist).post("/password", change).status() == 200
    expect try_log_in("eve", "eve's long password").status() == 401
    expect try_log_in("eve", "quite another one").text_at("role") == "ecologist"
  })
}

test "a removed person's plan stays, and joining again doesn't revive their old token" {
  with_server(() => {
    Department { forester, contractor, .. } = readme_department()
    id = plan_for(forester, 2028, "[1,0]")
    expect log_in("admin").delete(account_path("fay")).status() == 204
    plan = contractor.get("/disturbances/{id}")
    expect plan.text_at("status") == "approved" and plan.text_at("recorded.by") == "fay"

    rejoined = joined("fay", :forester)
    expect forester.get("/map").status() == 401
    expect rejoined.get("/map").status() == 200
    expect rejoined.post("/logout", "").status() == 204
    expect rejoined.get("/map").status() == 401
  })
}

// Restarts the server with this admin in its settings.
fn start_with_admin(name: Str) {
  start(["ADMIN_NAME={name}", "ADMIN_PASSWORD={name}'s long password"])
}

const as_contractor = `{"role":"contractor"}`

test "the settings change nobody's password, and make no admin of someone who has an account" {
  with_server(() => {
    _ = joined("eve", :ecologist)
    start(["ADMIN_NAME=admin", "ADMIN_PASSWORD=quite another one"])
    expect try_log_in("admin", "quite another one").status() == 401
    expect try_log_in("admin", "admin's long password").status() == 200

    start_with_admin("eve")
    expect try_log_in("eve", "eve's long password").text_at("role") == "ecologist"
  })
}

test "a later admin can remove or demote an earlier one, and gains nothing else" {
  with_server(() => {
    expect protect(readme_department().council, "[0,4]", "eagle nest").status() == 201
    first = log_in("admin")
    start_with_admin("ada")
    (ada, first_path, ada_path) = (log_in("ada"), account_path("admin"), account_path("ada"))
    people = ada.get("/people")
    for (position, name) in [(0, "admin"), (5, "ada")] {
      expect people.text_at("people.{position}.name") == name
      expect people.text_at("people.{position}.role") == "admin"
    }

    for caller in [first, ada] {
      expect caller.delete(ada_path).status() == 403
      expect caller.put("{ada_path}/role", as_contractor).status() == 403
    }

    expect ada.put("/caps/River", `{"percent":100}`).status() == 403
    areas = ada.get("/protected-areas")
    expect areas.int_at("protected_areas.size") == 1 and not areas.contains("eagle")
    expect invite(ada, "third", :admin).status() == 400
    expect ada.put("{account_path("con")}/role", `{"role":"admin"}`).status() == 400
    expect invite(ada, "admin", :contractor).text_at("error") == "taken"

    expect ada.delete(first_path).status() == 204
    expect first.get("/map").status() == 401
    expect try_log_in("admin", "admin's long password").status() == 401
    start_with_admin("admin")
    expect try_log_in("admin", "admin's long password").status() == 401

    start_with_admin("bo")
    expect log_in("bo").put("{ada_path}/role", as_contractor).status() == 204
    expect ada.get("/people").status() == 403
  })
}

type Standing = admin | demoted | removed
data Appointee { name: Text, client: TestClient, path: Text, standing: Standing = :admin }

fn appoint(name: Str) -> Appointee {
  start_with_admin(name)
  Appointee { name, client: log_in(name), path: account_path(name) }
}

test "an admin who's being removed can't strike back, or invite anyone unseen" {
  with_server(() => {
    (first, ada) = (appoint("admin"), appoint("ada"))
    [removal, revenge, invitation] = simulate(
      only: [],
      () => tasks.map_index(3, turn => match turn {
        0 => ada.client.delete(first.path).status()
        1 => first.client.delete(ada.path).status()
        else => invite(first.client, "friend", :council).status()
      }),
    ) else panic("there were three requests")

    expect removal == 204 and revenge is 401 | 403 and invitation is 201 | 401 | 403
    expect ada.client.get("/people").contains("friend") == (invitation == 201)
    expect invite(first.client, "late", :council).status() == 401
  })
}

test "the list of people shows a removed admin's invitations, and a new code ends the old one" {
  with_server(() => {
    (first, ada) = (appoint("admin"), appoint("ada").client)
    kept = invite(first.client, "cal", :council)
    expect ada.delete(first.path).status() == 204

    people = ada.get("/people")
    expect people.text_at("people.1.name") == "cal"
    expect people.json_at("people.1.has_joined") == "false"
    renewed = invite(ada, "cal", :council)
    expect accept(kept, "thief").status() == 403
    expect accept(renewed, "cal").status() == 204
  })
}

test "a removed admin's invitation works until that name is invited again, in any letter case" {
  with_server(() => {
    first = log_in("admin")
    (kim, lee) = (invite(first, "kim", :council), invite(first, "lee", :council))
    ada = appoint("ada").client
    expect ada.delete(account_path("admin")).status() == 204
    expect accept(kim, "kim").status() == 204

    renewed = invite(ada, "LEE", :contractor)
    expect renewed.text_at("id") == lee.text_at("id")
    expect accept(lee, "lee").status() == 403
    expect accept(renewed, "lee").status() == 204
    expect try_log_in("lee", "lee's long password").text_at("role") == "contractor"
  })
}

// Admins are numbered in the order that the settings add them.
type AdminNumber = Int where 0 <= it <= 4

type AdminStep =
  | add
  | restart_as(AdminNumber)
  | demote(AdminNumber, AdminNumber)
  | remove(AdminNumber, AdminNumber)

// The status that's due when one of these people demotes or removes another, or themselves.
fn status_due(people: [Appointee], by: Int, whom: Int) -> Int {
  match (people[by].standing, people[whom].standing) {
    (:removed, _) => 401
    (:demoted, _) => 403
    (:admin, :removed) => 404
    (:admin, :demoted) => 204
    (:admin, :admin) => if whom < by { 204 } else { 403 }
  }
}

test "an admin can shut out just those before them, and no restart lets one back in" (
  steps: List<AdminStep>,
) {
  set_time_limit(5m)
  with_server(() => {
    var people: List<Appointee> = [appoint("admin"), appoint("admin1")]
    for step in steps {
      match step {
        :add => people.push(appoint("admin{people.size}"))
        :restart_as(number) => start_with_admin(people[number % people.size].name)
        :demote(one, other) | :remove(one, other) => {
          (by, whom) = (one % people.size, other % people.size)
          (caller, path) = (people[by].client, people[whom].path)
          (reply, standing) = if step is :remove(_, _) {
            (caller.delete(path), Standing.removed)
          } else {
            (caller.put("{path}/role", as_contractor), Standing.demoted)
          }

          expect reply.status() == status_due(people, by, whom)
          if reply.status() == 204 { people[whom].standing = standing }
        }
      }
    }

    for Appointee { name, client, standing, .. } in people {
      expect client.get("/people").status() == match standing {
        :admin => 200
        :demoted => 403
        :removed => 401
      }

      expect client.put("/regrowth", readme_tables).status()
        == if standing is :removed { 401 } else { 403 }
      expect try_log_in(name, "{name}'s long password").status()
        == if standing is :removed { 401 } else { 200 }
    }
  })
}
