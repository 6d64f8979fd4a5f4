// These tests break each rule in `State.rules` on purpose. The routes never do, so nothing else
// would notice if a rule were weakened.
import ./access

// Returns the roles that the rules let make this edit.
fn allowed_roles(before: State, make_edit: fn(edit State)) -> List<Role> {
  var after = copy before
  make_edit(edit after)
  Role.all.filter(role => {
    var tx = saved_state.fake_tx("ann", Moment.epoch(), role.rank)
    saved_state.run_rules(before, after, edit tx)
    tx.broken_rule is none
  })
}

test "only ecologists change the grid and the regrowth tables" {
  expect allowed_roles(State {}, state => state.set_drainage(Drainage.empty())) == [:ecologist]
  expect allowed_roles(State {}, state => state.set_regrowth_tables(regrowth.no_regrowth))
    == [:ecologist]
}

test "nobody supplies a table in fractions, but one that's saved can be replaced" {
  percents = regrowth.no_regrowth
  fractions = each(
    regrowth.Tables { ..percents, harvest: [1, 0.6, 0] },
    regrowth.Tables { ..percents, road: [0.8] },
    regrowth.Tables { ..percents, fire: [0] },
  )
  expect allowed_roles(State {}, state => state.set_regrowth_tables(fractions)) == []

  var saved = State {}
  saved.set_regrowth_tables(fractions)
  expect allowed_roles(saved, state => state.set_regrowth_tables(percents)) == [:ecologist]
  expect allowed_roles(saved, state => state.caps.put("Creek", 20)) == [:council]
}

fn signed() -> Signature { Signature { by: "ann", at: Moment.epoch() } }

fn observe(edit state: State, kind: regrowth.Kind) {
  state.add_observed("1", Mark { kind, year: 1970 }, [(0, 0)], signed())
}

test "staff record fires, and only ecologists record work that wasn't approved" {
  expect allowed_roles(State {}, state => observe(edit state, :fire))
    == [:forester, :ecologist, :council]
  expect allowed_roles(State {}, state => observe(edit state, each(:harvest, :road)))
    == [:ecologist]
}

test "nobody records anything before 1800, but what's saved can be withdrawn" {
  (kind, year) = (each(regrowth.Kind.all), each(1, 1799, 1800))
  record = Mark { kind, year }
  adders = allowed_roles(State {}, state => state.add_observed("1", record, [(0, 0)], signed()))
  expect adders.is_empty() == (year < 1800)

  var saved = State {}
  saved.add_observed("1", record, [(0, 0)], signed())
  expect allowed_roles(saved, state => state.withdraw("1", signed())) == [:ecologist]
}

test "nobody rewrites or deletes a disturbance" {
  var before = State {}
  observe(edit before, :fire)
  expect allowed_roles(before, state => state.disturbances.remove("1")) == []
  expect allowed_roles(
    before,
    state => _ = state.disturbances.update("1", row => row.mark.year = 1900),
  ) == []
}

test "only the council changes caps" {
  var capped = State {}
  capped.caps.put("Creek", 20)
  expect allowed_roles(State {}, state => state.caps.put("Creek", 20)) == [:council]
  expect allowed_roles(capped, state => state.caps.put("Creek", 90)) == [:council]
  expect allowed_roles(capped, state => state.caps.remove("Creek")) == [:council]
}

test "nobody supplies a map that leaves out a capped stream" {
  var capped = State {}
  capped.caps.put("Creek", 20)
  expect allowed_roles(capped, state => state.set_drainage(Drainage.empty())) == []
}

fn approve(edit state: State, year: Year) {
  _ = state.approve_if_it_fits("1", Mark { kind: :harvest, year }, [(0, 0)], 2070, signed())
}

test "only foresters get work approved" {
  expect allowed_roles(State {}, state => approve(edit state, 1970)) == [:forester]
}

test "nobody approves a fire or work in the past, or observes what's still to come" {
  expect allowed_roles(State {}, state => approve(edit state, 1969)) == []
  expect allowed_roles(State {}, state => {
    _ = state.approve_if_it_fits("1", Mark { kind: :fire, year: 1970 }, [(0, 0)], 2070, signed())
  }) == []

  coming = Mark { kind: each(regrowth.Kind.all), year: 1971 }
  expect allowed_roles(State {}, state => state.add_observed("1", coming, [(0, 0)], signed())) == []
}

test "only the council changes protected areas" {
  area = ProtectedArea {
    cells: Frozen.of<List<Cell>>([(0, 0)]),
    reason: access.hide_reason("camas"),
  }

  var protected = State {}
  protected.protected_areas.put("1", area)
  expect allowed_roles(State {}, state => state.protected_areas.put("1", area)) == [:council]
  expect allowed_roles(protected, state => state.protected_areas.remove("1")) == [:council]
}

test "foresters withdraw plans, and only ecologists withdraw what may be on the ground" {
  for (year, role) in [(1971, Role.forester), (1970, Role.ecologist)] {
    var before = State {}
    approve(edit before, year)
    expect allowed_roles(before, state => state.withdraw("1", signed())) == [role]

    before.withdraw("1", signed())
    expect allowed_roles(
      before,
      state => _ = state.disturbances.update("1", row => row.withdrawn = none),
    ) == []
  }
}

test "nobody saves half of a revision" {
  var before = State {}
  approve(edit before, 1971)
  plan = before.disturbances.get("1") else panic("it was approved")
  version = Disturbance { ..plan, replaces: "1" }
  expect allowed_roles(before, state => {
    state.withdraw("1", signed(), replaced_by: "2")
    state.disturbances.insert("2", version)
  }) == [:forester]

  expect allowed_roles(before, state => state.withdraw("1", signed(), replaced_by: "2")) == []
  expect allowed_roles(before, state => state.disturbances.insert("2", version)) == []
  expect allowed_roles(before, state => {
    _ = state.disturbances.update("1", row => row.replaced_by = "2")
    state.disturbances.insert("2", version)
  }) == []
}
