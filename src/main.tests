// These tests run the real server on a simulated network, disk and clock.
import server/access_test { Customer }
import server/request_search
import server/scenarios { TestClient, anonymous, as_user, day, kill, start, wait }

fn with_server(scenario: fn()) { scenarios.run(main, scenario) }

fn sign_up(name: Str) -> TestClient {
  as_user(name).with_login(anonymous().post("/join", "name={name}&password={name}+password", :form))
}

fn log_in(name: Str) -> TestClient {
  as_user(name)
    .with_login(anonymous().post("/login", "name={name}&password={name}+password", :form))
}

test "a co-op is started once for each idempotency key, even across a crash" with scenarios {
  with_server(() => {
    ann = sign_up("ann").with_header("idempotency-key", "k")
    id = ann.post("/coops", `{"name":"Valley"}`).text_at("id")
    kill()
    start([])
    expect ann.post("/coops", `{"name":"Valley"}`).text_at("id") == id
  })
}

test "a co-op needs a name, and two to six farms" with scenarios {
  with_server(() => {
    ann = sign_up("ann")
    for body in [`{"name":""}`, `{"name":"V","farms":1}`, `{"name":"V","farms":7}`] {
      expect ann.post("/coops", body).status() == 400
    }
  })
}

test "a new co-op shows its fields, machines and forecast, but not its seed" with scenarios {
  with_server(() => {
    ann = sign_up("ann")
    id = ann.post("/coops", `{"name":"Valley","farms":2,"seed":424242}`).text_at("id")
    coop = ann.get("/coops/{id}")
    expect coop.int_at("day") == 1 and coop.int_at("fields.size") == 6
    expect coop.text_at("fields.5.name") == "birch-river"
    expect coop.text_at("machines.2.name") == "cart-1"
      and coop.text_at("machines.5.name") == "dryer"
    expect coop.json_at("grain.standing_tons") == coop.json_at("grain.crop_tons")
    expect coop.text_at("forecast.0.dew_falls") >= "19:00"
    expect coop.text_at("forecast.5.rain_starts") <= "18:00"
    expect not coop.body.contains("seed")
    expect ann.get("/coops").text_at("coops.0.id") == id
  })
}

test "an old session needs the password to delete the account" with scenarios {
  with_server(() => {
    ann = sign_up("ann")
    wait(day)
    expect ann.delete("/me").status() == 403
    expect ann.call("DELETE", "/me", `{"password":"ann password"}`).status() == 204
  })
}

// The tests below find each route by themselves, starting from what this sends.
fn set_up_customer(name: Str) -> Customer {
  (owner, spare) = (sign_up(name), log_in(name))
  _ = owner.post("/coops", "\{\"name\":\"{name}\",\"seed\":1}")
  Customer { people: [owner], leavers: [(spare, spare.new_request("POST", "/logout", ""))] }
}

test "each route keeps co-ops apart" with scenarios {
  set_time_limit(5m)
  access_test.run(with_server, set_up_customer)
}

test "no sequence of requests breaks a rule" (seed: request_search.Seed) with scenarios {
  request_search.run(with_server, seed, set_up_customer)
}
