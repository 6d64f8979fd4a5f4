// The ecologists' maps, and the caps on their streams.
import json
import server/scenarios { Reply, kill, start }
import ./helpers {
  Department, at, coast_map, department, joined, plan_for, readme_department, readme_map,
  with_server,
}

with scenarios

test "the map reads back, and a bad one leaves it as it was" {
  with_server(() => {
    eve = joined("eve", :ecologist)
    expect eve.get("/map").int_at("streams.size") == 0
    expect eve.put("/map", coast_map).status() == 204
    expect eve.put("/map", coast_map.replace("null", "9")).status() == 400
    expect joined("fay", :forester).put("/map", coast_map).status() == 403
    expect eve.get("/map").json_at("grid") == "[[2,2,2,2,2],[1,1,1,1,1],[3,3,3,3,null]]"
    expect eve.get("/map").text_at("streams.1.flows_into") == "Salmon River"
  })
}

test "a grid of another size has to be confirmed, and what's recorded stays where it was" {
  with_server(() => {
    Department { ecologist, .. } = department(coast_map)
    expect ecologist.post("/fires", at(2027, "[1,0]")).status() == 201
    wider =
      coast_map.replace("2,2]", "2,2,2]").replace("1,1]", "1,1,1]").replace("null]", "null,3]")
    expect ecologist.put("/map", wider).text_at("error") == "resized"
    expect ecologist.put("/map?resize=true", wider).status() == 204

    basins = ecologist.get("/basins")
    expect basins.json_at("basins.0.open_percent") == "8.34"
    expect basins.json_at("basins.1.open_percent") == "0.00"
  })
}

test "records that a smaller grid leaves out count again once their cells are back" {
  with_server(() => {
    Department { ecologist, forester, .. } = readme_department()
    expect forester.post("/fires", at(2027, "[0,4]")).status() == 201
    plan = plan_for(forester, 2028, "[1,4]")

    narrower = readme_map.replace("2,2]", "2]").replace("1,1]", "1]")
    expect ecologist.put("/map?resize=true", narrower).status() == 204
    shrunk = forester.get("/basins")
    expect shrunk.int_at("basins.0.cells") == 8
    expect shrunk.json_at("basins.0.open_cells") == "0.0000"
    expect forester.get("/disturbances/{plan}").text_at("hold") == "off_map"
    expect forester.get("/replan").body == "\{\"changes\":[],\"still_on_hold\":[\"{plan}\"]}"

    expect ecologist.put("/map?resize=true", readme_map).status() == 204
    expect forester.get("/disturbances/{plan}").text_at("status") == "approved"
    restored = forester.get("/basins")
    expect restored.json_at("basins.0.open_cells") == "1.0000"
    expect restored.json_at("basins.0.peak_cells") == "2.0000"
    expect restored.int_at("basins.0.peak_year") == 2028
  })
}

test "a cap stays on its stream through a new map, until the council lifts it" {
  with_server(() => {
    Department { council, ecologist, .. } = department(coast_map)
    expect council.put("/caps/Nowhere", `{"percent":20}`).status() == 404
    expect ecologist.put("/caps/Creek", `{"percent":20}`).status() == 403
    expect council.put("/caps/Creek", `{"percent":20}`).status() == 204

    expect ecologist.put("/map", coast_map.replace("2", "7")).status() == 204
    expect council.get("/basins").json_at("basins.1.cap_percent") == "20.00"

    renamed = coast_map.replace("Creek", "Brook/Spring")
    refused = ecologist.put("/map", renamed)
    expect refused.status() == 409 and refused.text_at("error") == "conflict"
    expect refused.text_at("message").contains("leaves out a stream that has a cap")
    expect council.get("/basins").text_at("basins.1.stream") == "Creek"
    expect council.delete("/caps/Creek").status() == 204
    expect council.delete("/caps/Creek").status() == 404
    expect ecologist.put("/map", renamed).status() == 204
    expect council.put("/caps/Brook%2FSpring", `{"percent":20}`).status() == 204
  })
}

fn map_of_one(name: Str) -> Text {
  "\{\"streams\":[\{\"code\":1,\"name\":{json.quote(name)}}],\"grid\":[[1]]}"
}

test "a map is refused if a name has dots after a semicolon, since no URL could cap that stream" {
  with_server(() => {
    expect joined("cal", :council).put("/caps/Creek%3B..", `{"percent":20}`).status() == 400
    expect joined("eve", :ecologist).put("/map", map_of_one("Creek;..")).status() == 400
  })
}

// This tries each name of up to three pieces that might mean something in a URL.
test "the council can cap any stream that the map accepts, and lift that cap" {
  set_time_limit(5m)
  with_server(() => {
    (council, ecologist) = (joined("cal", :council), joined("eve", :ecologist))
    pieces = ["", "x̌", ".", "/", "\\", ";", "?", "#", " ", "%2e"]
    names = pieces.flat_map(a => pieces.flat_map(b => pieces.map(c => "{a}{b}{c}")))
    for name in Set.of(names) {
      status = ecologist.put("/map", map_of_one(name)).status()

      // Only a blank end or a dot is a reason to refuse one of these.
      is_plain =
        name != "" and name == name.trim() and not name.contains(".") and not name.contains("%2e")
      if status == 400 and not is_plain { continue }

      path = "/caps/{name.percent_encode()}"
      expect status == 204 and council.put(path, `{"percent":20}`).status() == 204
      expect council.get("/basins").json_at("basins.0.cap_percent") == "20.00"
      expect council.delete(path).status() == 204
    }
  })
}

fn names_a_reroute(reply: Reply, stream: Str, capped: Str) -> Bool {
  reply.status() == 409
    and reply.text_at("error") == "rerouted"
    and [stream, capped, "?reroute=true"].all(words => reply.text_at("message").contains(words))
}

test "a map that takes a creek out from under its cap has to be confirmed" {
  with_server(() => {
    Department { ecologist, forester, .. } = readme_department()
    saved = ecologist.get("/map").body
    forgotten = readme_map.replace(`,"flows_into":"River"`, "")
    for sent in [forgotten, readme_map.replace(`"flows_into":"River"`, `"flows_into":null`)] {
      for path in ["/map", "/map?resize=true", "/map?reroute=false"] {
        expect names_a_reroute(ecologist.put(path, sent), "Creek", "River")
      }
    }

    expect ecologist.get("/map").body == saved
    clearcut = at(2028, "[0,0],[0,1],[0,2],[0,3],[0,4]")
    refused = forester.post("/proposals", clearcut)
    expect refused.status() == 409 and refused.json_at("first_year") == "null"

    // The other refusals come first.
    taller = forgotten.replace("]]", "],[1,1,1,1,1]]")
    for path in ["/map", "/map?reroute=true"] {
      expect forester.put(path, forgotten).status() == 403
      expect ecologist.put(path, forgotten.replace("[1,1,1", "[9,1,1")).status() == 400
      expect ecologist.put(path, taller).text_at("error") == "resized"
      expect ecologist.put(path, forgotten.replace("River", "Run")).text_at("error") == "conflict"
    }

    expect names_a_reroute(ecologist.put("/map?resize=true", taller), "Creek", "River")
    expect ecologist.put("/map?reroute=true", forgotten).status() == 204
    approved = forester.post("/proposals", clearcut)
    expect approved.status() == 201 and approved.json_at("basins") == "[]"
  })
}

test "a map that's resized and rerouted needs both flags, and its refusal leaves nothing on disk" {
  with_server(() => {
    ecologist = readme_department().ecologist
    saved = ecologist.get("/map").body
    sent = readme_map.replace(`,"flows_into":"River"`, "").replace("]]", "],[1,1,1,1,1]]")
    expect names_a_reroute(ecologist.put("/map?resize=true", sent), "Creek", "River")
    kill()
    start([])
    expect ecologist.get("/map").body == saved

    expect ecologist.put("/map?resize=true&reroute=true", sent).status() == 204
    basins = ecologist.get("/basins")
    expect basins.text_at("basins.0.stream") == "River" and basins.int_at("basins.0.cells") == 10
    expect basins.json_at("basins.0.room_cells") == "3.0000"
    expect basins.text_at("basins.1.stream") == "Creek" and basins.int_at("basins.1.cells") == 5
    expect basins.json_at("basins.1.flows_into") == "null"
    expect basins.json_at("basins.1.room_cells") == "null"
  })
}

test "a creek may reach its capped river through another stream, and leave one with no cap" {
  with_server(() => {
    Department { council, ecologist, .. } = readme_department()
    forked = `{"streams":[{"code":1,"name":"River"},{"code":2,"name":"Creek","flows_into":"Fork"},`
      + `{"code":3,"name":"Fork","flows_into":"River"}],"grid":[[2,2,2,2,3],[1,1,1,1,1]]}`
    expect ecologist.put("/map", forked).status() == 204

    forgotten = forked.replace(`,"flows_into":"River"`, "")
    expect names_a_reroute(ecologist.put("/map", forgotten), "Fork", "River")
    expect council.put("/caps/Creek", `{"percent":30}`).status() == 204
    expect council.delete("/caps/River").status() == 204
    expect ecologist.put("/map", forgotten).status() == 204
  })
}

test "a map isn't checked for renamed streams, or for cells that change streams" {
  with_server(() => {
    ecologist = readme_department().ecologist
    renamed = readme_map.replace(`"Creek","flows_into":"River"`, `"Brook"`)
    expect ecologist.put("/map", renamed).status() == 204
    expect ecologist.put("/map", renamed.replace("[1,1,1,1,1]", "[1,2,2,2,2]")).status() == 204
  })
}

test "a reroute's message has the stream's name as it was sent" {
  with_server(() => {
    ecologist = readme_department().ecologist
    named = readme_map.replace("Creek", `x̌ʷəlč \"Creek\"`)
    expect ecologist.put("/map", named).status() == 204
    refused = ecologist.put("/map", named.replace(`,"flows_into":"River"`, ""))
    expect names_a_reroute(refused, `x̌ʷəlč "Creek"`, "River")
  })
}
