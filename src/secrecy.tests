// Plays over HTTP in two worlds whose parts have different secrets, and compares what's sent.
import server/http { Request, Response, SignedIn }
import server/saved_state
import server/scenarios
import server/two_worlds
import server/verbs { Verbs }
import ./coop { set_coop_secrets }
import ./helpers { agree, assign, found_coop, home_fields, invite, play, sign_up, small_fleet }
import ./main
import ./state { database }
import ./workshop { Secret, lives_left }

with scenarios

// No two seeds differ only in their secrets, so this server has two more routes. With them a member
// called the umpire can change the secrets and look at them.
fn umpired_main() {
  with saved_state.Store = database.open() {
    http.serve(
      "127.0.0.1",
      8090,
      http.Config {},
      main.sign_in,
      http.coded_errors,
      add_umpired_routes,
      store: database.upkeep(),
    )
  }
}

fn with_umpired_server(scenario: fn()) {
  scenarios.run(() => {
    umpired_main() catch _ { return 1 }
    0
  }, scenario)
}

fn add_umpired_routes(edit router: http.Router<Text>) {
  main.add_routes(edit router)
  router.write("PUT /coops/:id/secrets/:name", change_secrets)
  router.read("GET /coops/:id/secrets", show_secrets)
}

fn change_secrets(caller: SignedIn<Text>, request: Request, id: Str, name: Str) -> Response {
  secret = error.found(Secret.from_name(name))
  database.write(request, caller, (state, tx) => {
    _ = state.change_coop(tx, id, coop => set_coop_secrets(edit coop, secret))
    http.empty(204)
  })
}

fn show_secrets(caller: SignedIn<Text>, request: Request, id: Str) -> Response {
  database.read(request, state => {
    coop = state.coop(caller, id)
    if not coop.neighbors.any(each => each.member == caller.id and each.name == "umpire") {
      fail error.not_found()
    }

    http.text(200, "{lives_left(coop.season.workshop)}")
  })
}

// `two_worlds` would play two more worlds for each of these, which is too slow. The scene sends
// the writes that can reach the co-op's season, and a new route is tried without being listed.
const writes_left_to_the_scene: List<Str> = [
  "POST /join",
  "POST /login",
  "POST /logout",
  "DELETE /me",
  "POST /coops",
  "POST /coops/:id/neighbors",
  "DELETE /coops/:id/neighbors/me",
  "PUT /coops/:id/days/:day/machines/:machine",
  "PUT /coops/:id/days/:day/inspections/:machine/:part",
  "DELETE /coops/:id/days/:day/inspections/:machine/:part",
  "PUT /coops/:id/days/:day/ready",
  "PUT /coops/:id/secrets/:name",
]

fn play_with_secret(edit worlds: two_worlds.Worlds, secret: Secret) {
  (umpire, ann) = (sign_up("umpire"), sign_up("ann"))
  coop = found_coop(umpire)
  _ = worlds.secretly_either(
    owner: umpire,
    outsiders: [ann],
    () => umpire.put("{coop}/secrets/longest_life", ""),
    () => umpire.put("{coop}/secrets/{secret.name}", ""),
  )

  expect invite(umpire, coop, ann).status() == 201
  expect ann.delete("{coop}/neighbors/me").status() == 204
  expect invite(umpire, coop, ann).status() == 201
  assign(ann, coop, small_fleet, home_fields)
  expect agree(umpire, coop).status() == 200
  play(ann, coop)

  // She books and cancels every part, whether it's noisy, quietly wearing or sound.
  for machine in ["combine-1", "combine-2"] {
    for part in ["belt", "bearing", "chain", "knife"] {
      for method in ["PUT", "DELETE"] {
        _ = ann.call(method, "{coop}/days/2/inspections/{machine}/{part}", "")
      }
    }
  }

  expect agree(umpire, coop).status() == 200
  play(ann, coop)
  worlds.also_get(["{coop}/days/1/report", "{coop}/days/2/report"])
}

test "no reply tells a neighbor whether a noise is harmless, or how long its part has left" {
  set_time_limit(5m)
  secret = each(Secret.harmless, :long_life)
  two_worlds.run(
    with_umpired_server,
    worlds => play_with_secret(edit worlds, secret),
    except: writes_left_to_the_scene,
  )
}
