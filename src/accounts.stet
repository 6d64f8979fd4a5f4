// Accounts. Nobody joins by themselves: the admin invites each person, and gives them a role.
import error
import json { Json }
import server/account
import server/auth
import server/http { Anyone, NoLimit, Request, Response, SignedIn, Staff }
import server/members
import server/password_reset
import server/verbs { Verbs }
import ./roles { Role }
import ./state { database }

pub fn add_routes(edit router: http.Router<Text>) {
  router.read("GET /people", list_people)
  router.write("POST /people", invite)
  router.write("PUT /people/:id/role", change_role)
  router.write("DELETE /people/:id", remove)
  router.write("POST /logout", log_out)

  // These hash a password, so they get a longer time limit.
  router.with(members.slow, group => {
    group.write("POST /join", join)
    group.write("POST /login", log_in)
    group.write("POST /password", change_password)
  })
}

data Person is Json { id: Text, name: Text, role: Role, has_joined: Bool }
data People is Json { people: List<Person> }

fn person(member: members.Member) -> Person {
  role = roles.role_of(member.role) else panic("every member is given the rank of a Role")
  Person { id: member.id, name: member.name, role, has_joined: not member.invited }
}

fn list_people(_: Staff<Text>) -> People {
  People { people: database.members().list().items.map(person) }
}

// Adds the admin whom the settings name, unless they've named them before.
pub fn add_admin_from_settings() {
  rank = roles.next_admin_rank(database.members().list().items.map(member => member.role))
  members.add_admin_from_env("ADMIN_NAME", "ADMIN_PASSWORD", database, rank)
}

// Admins come only from the server's settings, so one who is leaving can't appoint another.
fn rank_to_give(role: Role) -> Int {
  error.check(role is not :admin, "an admin can only be added in the server's settings")
  role.rank
}

data NewPerson is Json { name: Text, role: Role }

fn invite(admin: Staff<Text>, request: Request, new: NewPerson) -> Response {
  code = auth.new_token()
  permission = members.as_staff(admin)
  database.write(request, admin, (_, tx) => {
    member = password_reset.invite_by_hand(edit tx, new.name, code, permission, database)
    members.set_role(edit tx, member.id, rank_to_give(new.role), permission, database)
    tx.mark_response_secret()
    http.json(201, json.object().put("id", member.id).finish()).with_token("code", code)
  })
}

data NewRole is Json { role: Role }

fn change_role(admin: Staff<Text>, request: Request, id: Str, new: NewRole) -> Response {
  database.write(request, admin, (_, tx) => {
    members.set_role(edit tx, id, rank_to_give(new.role), members.as_staff(admin), database)
    http.empty(204)
  })
}

// What a person recorded is the department's, and stays.
fn remove(admin: Staff<Text>, request: Request, id: Str) -> Response {
  database.write(request, admin, (_, tx) => {
    members.remove_account(edit tx, id, members.as_staff(admin), database)
    http.empty(204)
  })
}

data Joining is Json { code: Text, password: account.Password }

// The library limits attempts at this route and the next.
fn join(_: Anyone<NoLimit>, request: Request, joining: Joining) -> Response {
  password_reset.finish(
    request,
    joining.code,
    joining.password,
    database,
    (_, _) => http.empty(204),
  )
}

fn log_in(_: Anyone<NoLimit>, request: Request) -> Response {
  login = members.login_in(request, "name")
  members.log_in(request, login, database, (_, member) => http.json_of(200, person(member)))
}

fn log_out(caller: SignedIn<Text>, request: Request) -> Response {
  members.log_out(request, caller, database)
}

data NewPassword is Json { old_password: account.Password, new_password: account.Password }

fn change_password(caller: SignedIn<Text>, request: Request, sent: NewPassword) -> Response {
  members.new_password(
    request,
    caller,
    sent.old_password,
    sent.new_password,
    database,
    (_, member) => { http.json_of(200, person(member)) },
  )
}
