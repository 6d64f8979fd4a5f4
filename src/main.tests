// These tests run the real server on a simulated network, disk and clock.
import server/scenarios { TestClient, anonymous, as_user, kill, start }

fn with_server(scene: fn()) { scenarios.run(main, scene) }

fn sign_up(name: Str) -> TestClient {
  as_user(name).with_login(anonymous().post("/join", "name={name}&password={name}+password", :form))
}

test "regrowth tables are checked, and outlast a crash" with scenarios {
  with_server(() => {
    eve = sign_up("eve")
    expect eve.get("/regrowth").json_at("harvest") == "[100.00]"
    for bad in ["[]", "[50,60]", "[100.01]", "[-1]", "[0.001]"] {
      expect eve.put("/regrowth", `{"road":[100],"fire":[100],"harvest":` + bad + "}").status()
        == 400
    }

    expect eve.put("/regrowth", `{"harvest":[100,50,0],"road":[100],"fire":[80]}`).status() == 204
    kill()
    start([])
    expect eve.get("/regrowth").json_at("harvest") == "[100.00,50.00,0.00]"
  })
}
