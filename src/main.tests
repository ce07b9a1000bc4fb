// These tests run the real server on a simulated network, disk and clock. Each starts on
// 2027-03-01.
import server/scenarios { TestClient, anonymous, as_user, kill, start }

with scenarios

fn with_server(scene: fn()) {
  scenarios.run(main, settings: ["BOSS_NAME=chief", "BOSS_PASSWORD=chief password"], scene)
}

fn sign_up(name: Str) -> TestClient {
  as_user(name).with_login(anonymous().post("/join", "name={name}&password={name}+password", :form))
}

fn log_in(name: Str) -> TestClient {
  as_user(name)
    .with_login(anonymous().post("/login", "name={name}&password={name}+password", :form))
}

// At 82 degrees, every day adds 50 degree days.
const warm_station = `{"name":"Pratt","normals":[82,82,82,82,82,82,82,82,82,82,82,82]}`

test "the boss adds a station, which farmers can see after a crash" {
  with_server(() => {
    (boss, ann) = (log_in("chief"), sign_up("ann"))
    expect ann.post("/stations", warm_station).status() == 403
    expect boss.post("/stations", `{"name":"Pratt","normals":[82]}`).status() == 400
    expect boss.post("/stations", warm_station).status() == 201

    kill()
    start([])
    expect ann.get("/stations").text_at("stations.0.name") == "Pratt"
    expect anonymous().get("/stations").status() == 401
  })
}
