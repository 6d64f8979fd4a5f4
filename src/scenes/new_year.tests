// What changes at midnight UTC at New Year.
import time
import server/scenarios { move_clock, wait }
import ./helpers {
  at, coast_caps, coast_map, department, kind_at, listed, log_in, plan_for, with_server,
}

with scenarios

// Moves the server's clock to this far from the start of 2028, UTC.
fn move_to_new_year(offset: Duration) {
  // The server's own clock is the one that signs a record.
  fire = log_in("eve").post("/fires", at(2027, "[2,4]")).text_at("id")
  signed = log_in("eve").get("/disturbances/{fire}").text_at("recorded.at")
  now = time.parse(signed) else panic("a signature has a time")
  new_year = time.parse("2028-01-01T00:00:00Z") else panic("that's a time")
  move_clock(new_year + offset - now)
}

test "at midnight UTC at New Year, a plan for that year passes out of the foresters' hands" {
  with_server(() => {
    planner = department(coast_map, coast_caps).forester
    plans = ["[0,0]", "[0,1]"].map(cell => plan_for(planner, 2028, cell))
    ending = plan_for(planner, 2027, "[2,0]")

    move_to_new_year(-5s)
    (forester, ecologist) = (log_in("fay"), log_in("eve"))
    expect ecologist.post("/disturbances/{plans[0]}/withdraw", "").status() == 403
    expect forester.post("/disturbances/{plans[0]}/withdraw", "").status() == 204
    expect forester.get("/disturbances/{ending}").text_at("status") == "approved"
    expect forester.get("/disturbances?status=past").int_at("disturbances.size") == 0

    wait(5s)
    expect forester.get("/disturbances/{ending}").text_at("status") == "past"
    expect forester.get("/disturbances?status=past").text_at("disturbances.0.id") == ending
    expect forester.get("/disturbances/{plans[1]}").text_at("status") == "approved"
    expect forester.post("/disturbances/{plans[1]}/withdraw", "").status() == 403
    expect ecologist.post("/disturbances/{plans[1]}/withdraw", "").status() == 204
  })
}

test "the years that may be proposed and recorded move on at midnight UTC at New Year" {
  with_server(() => {
    _ = department(coast_map)
    move_to_new_year(-5s)
    (forester, ecologist) = (log_in("fay"), log_in("eve"))
    for year in [2027, 2028] {
      expect forester.get("/basins").int_at("year") == year
      for path in ["/checks", "/proposals"] {
        expect forester.post(path, at(year - 1, "[0,0]")).text_at("error") == "bad_year"
        expect forester.post(path, at(year, "[0,0]")).text_at("verdict") == "fits"
        expect forester.post(path, at(year + 100, "[0,0]")).text_at("verdict") == "fits"
        expect forester.post(path, at(year + 101, "[0,0]")).text_at("error") == "bad_year"
      }

      expect forester.post("/fires", at(year, "[0,0]")).status() == 201
      expect forester.post("/fires", at(year + 1, "[0,0]")).text_at("error") == "bad_year"
      expect ecologist.post("/history", kind_at("road", year, "[0,0]")).status() == 201
      expect ecologist.post("/history", kind_at("road", year + 1, "[0,0]")).status() == 400
      wait(5s)
    }
  })
}

test "a first year may be the planning limit, and one past it is only given after New Year" {
  with_server(() => {
    planner = department(coast_map, coast_caps).forester

    // Each of these fills Creek's cap, and takes three years to regrow.
    filled = plan_for(planner, 2124, "[0,0],[0,1]")
    stand = at(2125, "[0,2],[0,3]")
    for path in ["/checks", "/proposals"] {
      expect planner.post(path, stand).int_at("first_year") == 2127
    }

    expect planner.post("/disturbances/{filled}/withdraw", "").status() == 204
    expect planner.post("/proposals", at(2125, "[0,0],[0,1]")).status() == 201
    move_to_new_year(-5s)
    forester = log_in("fay")
    for first_year in ["null", "2128"] {
      for path in ["/checks", "/proposals"] {
        expect forester.post(path, stand).json_at("first_year") == first_year
      }

      wait(5s)
    }

    expect forester.post("/proposals", at(2128, "[0,2],[0,3]")).status() == 201
  })
}

test "a plan is listed as `planned` until its year has ended" {
  with_server(() => {
    planner = department(coast_map).forester
    ending = plan_for(planner, 2027, "[1,0]")
    coming = plan_for(planner, 2028, "[1,1]")

    move_to_new_year(-5s)
    contractor = log_in("con")
    expect listed(contractor.get("/disturbances?status=planned"))
      == ["{ending} planned -", "{coming} planned -"]

    wait(5s)
    expect listed(contractor.get("/disturbances?status=planned")) == ["{coming} planned -"]
    expect listed(contractor.get("/disturbances?status=past")) == ["{ending} past -"]
  })
}
