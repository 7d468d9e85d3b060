// Accounts, co-ops and their days over HTTP, and the tests that try every route.
import json
import tasks
import time
import server/access_test { Customer }
import server/request_search
import server/scenarios { TestClient, anonymous, as_user, day, kill, power_loss, start, wait }
import ./helpers {
  agree, assign, day_soon, found_coop, home_fields, invite, play, refusal, sign_up, small_fleet,
  with_old_data, with_server,
}

test "a co-op is started once for each idempotency key, even across a crash" with scenarios {
  with_server(() => {
    ann = sign_up("ann").with_header("idempotency-key", "k")
    id = ann.post("/coops", `{"name":"Valley"}`).text_at("id")
    kill()
    start([])
    expect ann.post("/coops", `{"name":"Valley"}`).text_at("id") == id
  })
}

test "a co-op needs a name, and two to six farms" with scenarios {
  with_server(() => {
    ann = sign_up("ann")
    for body in [`{"name":""}`, `{"name":"V","farms":1}`, `{"name":"V","farms":7}`] {
      expect ann.post("/coops", body).status() == 400
    }
  })
}

test "a co-op has three fields for each farm, and a fleet to match" with scenarios {
  with_server(() => {
    ann = sign_up("ann")
    for (farms, combines, carts) in [(2, 2, 3), (3, 2, 3), (4, 3, 5), (5, 4, 6), (6, 4, 6)] {
      coop = ann.get(found_coop(ann, farms))
      expect coop.int_at("fields.size") == 3 * farms
      expect List.filled_by(coop.int_at("machines.size"), at => coop.text_at("machines.{at}.name"))
        == List.filled_by(combines, at => "combine-{at + 1}")
          + List.filled_by(carts, at => "cart-{at + 1}")
          + ["dryer"]
    }
  })
}

test "given only a name, a co-op has three farms and a day to plan" with scenarios {
  with_server(() => {
    ann = sign_up("ann")
    before = Moment.from_ms(Clock.now().ms())  // The server's times are in whole milliseconds.
    coop = ann.post("/coops", `{"name":"Valley"}`)
    expect coop.int_at("fields.size") == 9
    expect time.parse(coop.text_at("runs_at")) is some(due)
      and before + 24h <= due <= Clock.now() + 24h
  })
}

test "an evening is a minute to thirty days, and a seed has 32 bits" with scenarios {
  with_server(() => {
    ann = sign_up("ann")
    for (field, least, most) in [("evening_minutes", 1, 43_200), ("seed", 0, 4_294_967_295)] {
      statuses = [least - 1, least, most, most + 1].map(value => {
        ann.post("/coops", json.object().put("name", "V").put(field, value).finish()).status()
      })

      expect statuses == [400, 201, 201, 400]
    }
  })
}

test "a member of 50 co-ops has to leave one to found another" with scenarios {
  with_server(() => {
    ann = sign_up("ann")
    coops = List.filled_by(50, _ => found_coop(ann))
    expect refusal(ann.post("/coops", `{"name":"Valley"}`)) == "409 too_many_coops"
    expect ann.delete("{coops[0]}/neighbors/me").status() == 204
    expect ann.post("/coops", `{"name":"Valley"}`).status() == 201
  })
}

test "a new co-op shows its fields, machines and forecast, but not its seed" with scenarios {
  with_server(() => {
    ann = sign_up("ann")
    id = ann.post("/coops", `{"name":"Valley","farms":2,"seed":424242}`).text_at("id")
    coop = ann.get("/coops/{id}")
    expect coop.int_at("day") == 1 and coop.int_at("fields.size") == 6
    expect coop.text_at("fields.5.name") == "birch-river"
    expect coop.text_at("machines.2.name") == "cart-1"
      and coop.text_at("machines.5.name") == "dryer"
    expect coop.json_at("grain.standing_tons") == coop.json_at("grain.crop_tons")
    expect coop.text_at("forecast.0.dew_falls") >= "19:00"
    expect coop.text_at("forecast.5.rain_starts") <= "18:00"
    expect not coop.body.contains("seed")
    expect ann.get("/coops").text_at("coops.0.id") == id
  })
}

test "each evening shows the weather that's still to come, and the next day's moisture"
    with scenarios {
  with_server(() => {
    ann = sign_up("ann")
    coop = found_coop(ann)
    first = ann.get(coop)
    play(ann, coop)
    second = ann.get(coop)
    expect ann.get("{coop}/days/1/report").json_at("weather") == first.json_at("forecast.0")
    expect second.int_at("forecast.size") == 5
      and second.json_at("forecast.0") == first.json_at("forecast.1")
    expect second.int_at("fields.0.moisture_percent")
      == first.int_at("fields.0.moisture_percent") - 1
  })
}

test "a neighbor joins by invitation, and sees nothing before joining or after leaving"
    with scenarios {
  with_server(() => {
    (ann, bo) = (sign_up("ann"), sign_up("bo"))
    coop = found_coop(ann)
    expect bo.get(coop).status() == 404 and bo.get("{coop}/invitation").status() == 404
    expect bo.post("{coop}/neighbors", `{"invitation":""}`).status() == 404
    expect invite(ann, coop, bo).json_at("neighbors.1.farm") == `"birch"`
    expect invite(ann, coop, bo).text_at("error") == "joined"

    old_invitation = ann.get("{coop}/invitation").body
    expect ann.delete("{coop}/neighbors/me").status() == 204
    expect ann.post("{coop}/neighbors", old_invitation).status() == 404
    expect ann.get(coop).status() == 404 and ann.get("/coops").int_at("coops.size") == 0
    expect invite(bo, coop, sign_up("cy")).text_at("neighbors.1.farm") == "alder"
  })
}

test "one invitation lets newcomers in until every farm is taken" with scenarios {
  with_server(() => {
    ann = sign_up("ann")
    coop = found_coop(ann, farms: 3)
    invitation = ann.get("{coop}/invitation").body
    replies = ["bo", "cy", "di"].map(name => sign_up(name).post("{coop}/neighbors", invitation))
    expect replies[0].json_at("neighbors.1") == `{"name":"bo","farm":"birch","is_ready":false}`
    expect replies[1].json_at("neighbors.2") == `{"name":"cy","farm":"cedar","is_ready":false}`
    expect refusal(replies[2]) == "409 full"
  })
}

test "when two newcomers want the last farm, only one gets it" with scenarios {
  with_server(() => {
    ann = sign_up("ann")
    coop = found_coop(ann)
    newcomers = [sign_up("bo"), sign_up("cy")]
    statuses =
      simulate(only: [], () => tasks.map_index(2, i => invite(ann, coop, newcomers[i]).status()))
    expect statuses.has(201) and statuses.has(409)
  })
}

test "a deleted account leaves its co-ops, which carry on" with scenarios {
  with_server(() => {
    (ann, bo) = (sign_up("ann"), sign_up("bo"))
    coop = found_coop(ann)
    expect invite(ann, coop, bo).status() == 201 and ann.delete("/me").status() == 204
    wait(1m)
    expect bo.get(coop).int_at("neighbors.size") == 1
  })
}

test "any neighbor may send a machine to its fields, and each real change is a new revision"
    with scenarios {
  with_server(() => {
    (ann, bo) = (sign_up("ann"), sign_up("bo"))
    coop = found_coop(ann)
    (cart, fields) = ("{coop}/days/1/machines/cart-2", `{"fields":["birch-hill","alder-home"]}`)
    expect bo.put(cart, fields).status() == 404
    expect invite(ann, coop, bo).int_at("revision") == 1
    for neighbor in [bo, ann] { expect neighbor.put(cart, fields).int_at("revision") == 2 }
    expect ann.get(coop).json_at("machines.3.fields") == `["birch-hill","alder-home"]`
    expect ann.put(cart, `{"fields":[]}`).int_at("machines.3.fields.size") == 0
  })
}

test "an order that can't be carried out is refused, and changes nothing" with scenarios {
  with_server(() => {
    ann = sign_up("ann")
    coop = found_coop(ann)
    for (path, body, code) in [
      ("1/machines/combine-3", `{"fields":[]}`, "not_found"),
      ("7/machines/combine-1", `{"fields":[]}`, "not_found"),
      ("2/machines/combine-1", `{"fields":[]}`, "wrong_day"),
      ("1/machines/dryer", `{"fields":[]}`, "dryer_stays"),
      ("1/machines/combine-1", `{"fields":["cedar-home"]}`, "no_such_field"),
      ("1/machines/combine-1", `{"fields":["alder-home","alder-home"]}`, "field_repeated"),
    ] {
      expect ann.put("{coop}/days/{path}", body).text_at("error") == code
    }

    expect ann.get(coop).int_at("revision") == 1
  })
}

test "a day runs early only once everyone has agreed to the same plan" with scenarios {
  with_server(() => {
    (ann, bo) = (sign_up("ann"), sign_up("bo"))
    coop = found_coop(ann)
    _ = invite(ann, coop, bo)
    expect agree(ann, coop).json_at("neighbors.0.is_ready") == "true"
    changed = bo.put("{coop}/days/1/machines/cart-1", `{"fields":["alder-home"]}`)
    expect changed.json_at("neighbors.0.is_ready") == "false"
    expect agree(bo, coop).status() == 200
    expect ann.put("{coop}/days/1/ready", `{"revision":1}`).text_at("error") == "plan_changed"
    expect day_soon(ann, coop) == 1

    expect agree(ann, coop).status() == 200 and day_soon(ann, coop) == 2
    expect bo.put("{coop}/days/1/machines/cart-1", `{"fields":[]}`).text_at("error") == "wrong_day"

    // Yesterday's agreement doesn't count today, and nobody waits for a neighbor who has left.
    expect agree(ann, coop).status() == 200 and day_soon(ann, coop) == 2
    expect bo.delete("{coop}/neighbors/me").status() == 204 and day_soon(ann, coop) == 3
  })
}

test "an order that races the last agreement is either refused or holds the day back"
    with scenarios {
  with_server(() => {
    (ann, bo) = (sign_up("ann"), sign_up("bo"))
    coop = found_coop(ann)
    _ = invite(ann, coop, bo)
    _ = agree(bo, coop)
    calls = [
      ann.new_request("PUT", "{coop}/days/1/ready", `{"revision":1}`),
      bo.new_request("PUT", "{coop}/days/1/machines/cart-1", `{"fields":["alder-home"]}`),
    ]

    statuses = simulate(only: [], () => tasks.map_index(2, i => calls[i].send().status()))
    outcome = (statuses[0], statuses[1], day_soon(ann, coop))
    expect outcome == (200, 409, 2) or outcome == (409, 200, 1)
  })
}

test "a day runs when its evening is up, and an outage only costs one evening" with scenarios {
  with_server(() => {
    ann = sign_up("ann")
    coop = "/coops/{ann.post("/coops", `{"name":"V","evening_minutes":10}`).text_at("id")}"
    wait(9m)
    expect day_soon(ann, coop) == 1
    wait(1m)
    expect day_soon(ann, coop) == 2

    kill()
    wait(3h)
    start([])
    expect day_soon(ann, coop) == 3
    wait(1h)
    over = ann.get(coop)
    expect over.json_at("grain.spoiled_by_rain_tons") == over.json_at("grain.crop_tons")
    expect over.int_at("seed") >= 0 and not over.body.contains("runs_at")
    expect ann.put("{coop}/days/6/machines/cart-1", `{"fields":[]}`).status() == 409
  })
}

test "whatever fails, an agreed day runs exactly once" with scenarios {
  set_time_limit(120s)
  with_server(() => {
    ann = sign_up("ann")
    coop = found_coop(ann)
    ready = ann.new_request("PUT", "{coop}/days/1/ready", `{"revision":1}`)
    reply = simulate(() => {
      sent = ready.send()
      wait(2s)
      sent
    })

    // A client that got no reply tries again.
    if reply.end is not :status(200) { _ = ready.send() }
    wait(2m)
    expect ann.get(coop).int_at("day") == 2
  })
}

test "the report shows a combine stopped for want of a cart, and outlasts a power failure"
    with scenarios {
  with_server(() => {
    ann = sign_up("ann")
    coop = found_coop(ann)
    assign(ann, coop, ["combine-1"], ["birch-hill"])
    expect ann.get("{coop}/days/1/report").status() == 404
    play(ann, coop)

    report = ann.get("{coop}/days/1/report")
    expect report.json_at("fields") == `[{"name":"birch-hill","cut_tons":6.000}]`
    expect report.json_at("saved_tons") == "0.000"
      and report.json_at("grain.in_tanks_tons") == "6.000"
    expect report.json_at("combines.0.timeline")
      == `[{"from":"08:00","to":"08:30","activity":"moving"},`
        + `{"from":"08:30","to":"10:15","activity":"dew"},`
        + `{"from":"10:15","to":"10:35","activity":"cutting"},`
        + `{"from":"10:35","to":"`
        + report.text_at("weather.dew_falls")
        + `","activity":"no_cart_sent"}]`
    expect report.int_at("combines.0.minutes.cutting") == 20
    expect report.text_at("combines.1.timeline.0.activity") == "no_field"
    expect sign_up("bo").get("{coop}/days/1/report").status() == 404

    power_loss()
    start([])
    expect ann.get("{coop}/days/1/report").body == report.body
  })
}

// The path for booking the first part that has a symptom on the second evening.
fn first_noise(neighbor: TestClient, coop: Str) -> Text {
  seen = neighbor.get(coop)
  "{coop}/days/2/inspections/{seen.text_at("symptoms.0.machine")}/{seen.text_at("symptoms.0.part")}"
}

test "a noise can be inspected the morning after its report, which holds its machine up"
    with scenarios {
  with_server(() => {
    ann = sign_up("ann")
    coop = found_coop(ann)
    expect ann.put("{coop}/days/1/inspections/combine-1/belt", "").text_at("error") == "no_symptom"
    expect ann.put("{coop}/days/1/inspections/cart-1/belt", "").status() == 404
    assign(ann, coop, small_fleet, home_fields)
    play(ann, coop)
    seen = ann.get(coop)
    expect seen.json_at("symptoms") == ann.get("{coop}/days/1/report").json_at("symptoms")
    expect seen.text_at("symptoms.0.machine") == "combine-2"

    noise = first_noise(ann, coop)
    expect ann.put(noise, "").int_at("inspections.size") == 1
    expect ann.delete(noise).int_at("inspections.size") == 0
    expect ann.put(noise, "").text_at("inspections.0.part") == seen.text_at("symptoms.0.part")
    play(ann, coop)

    report = ann.get("{coop}/days/2/report")
    expect report.text_at("combines.1.timeline.0.activity") == "inspection"
    expect report.text_at("combines.1.timeline.0.to") == report.text_at("inspections.0.to")
    expect ann.get(coop).int_at("inspections.size") == 0
  })
}

test "anyone may read the handbook" with scenarios {
  with_server(() => {
    handbook = anonymous().get("/handbook")
    expect handbook.json_at("tank_tons") == "6.000" and handbook.int_at("parts.size") == 8
    expect handbook.json_at("cart_tons") == "10.000"
      and handbook.json_at("cut_tons_per_hour") == "18.000"
    expect handbook.text_at("parts.1.part") == "bearing"
      and handbook.int_at("parts.1.repair_minutes") == 540
  })
}

test "logging out ends one session and no other, and logging in takes the password" with scenarios {
  with_server(() => {
    first = sign_up("ann")
    coop = found_coop(first)
    second = as_user("ann")
      .with_login(anonymous().post("/login", `{"name":"ann","password":"ann password"}`))
    expect first.post("/logout", "").status() == 204
    expect first.get(coop).status() == 401 and second.get(coop).status() == 200

    wrong = anonymous().post("/login", `{"name":"ann","password":"bo password"}`)
    expect refusal(wrong) == "401 bad_password"
  })
}

test "an old session needs the password to delete the account" with scenarios {
  with_server(() => {
    ann = sign_up("ann")
    wait(day)
    expect ann.delete("/me").status() == 403
    expect ann.call("DELETE", "/me", `{"password":"ann password"}`).status() == 204
  })
}

// The tests below find each route by themselves, starting from what this sends.
fn set_up_customer(name: Str) -> Customer {
  (first, second, founder) = (sign_up(name), sign_up("{name}2"), sign_up("{name}3"))
  coop = found_coop(founder, farms: 4)
  for newcomer in [first, second] { expect invite(founder, coop, newcomer).status() == 201 }
  assign(first, coop, small_fleet, home_fields)

  // Keep this order. The access test skips this route if the founder agrees before `first` does.
  for neighbor in [first, second] { expect agree(neighbor, coop).status() == 200 }
  play(founder, coop)
  assign(first, coop, ["cart-1"], ["birch-hill", "alder-hill"], on: 2)
  noise = first_noise(first, coop)
  for method in ["PUT", "DELETE", "PUT"] { expect first.call(method, noise, "").status() == 200 }
  expect agree(first, coop).status() == 200

  // Only a season that's over has a debrief. The access test can't recognize a leaked one, since it
  // has no names in it, so src/debrief_view.tests checks who may read it.
  finished = found_coop(first)
  play(first, finished, 6)
  expect first.get("{finished}/debrief").status() == 200
  Customer {
    people: [first, second],
    leavers: [(founder, founder.new_request("DELETE", "{coop}/neighbors/me", ""))],
  }
}

test "each route keeps co-ops apart" with scenarios {
  set_time_limit(5m)
  access_test.run(with_server, set_up_customer, [
    :shared_input("POST /coops/:id/neighbors", "invitation"),
  ])
}

test "no sequence of requests breaks a rule" (seed: request_search.Seed) with scenarios {
  request_search.run(with_server, seed, set_up_customer)
}

test "a co-op that an earlier build saved keeps its name and its report, and plays on"
    with scenarios {
  with_old_data(:without_carts_elsewhere, ann => {
    listed = ann.get("/coops")
    expect listed.int_at("coops.size") == 1 and listed.text_at("coops.0.name") == " "
    coop = "/coops/{listed.text_at("coops.0.id")}"
    first = ann.get("{coop}/days/1/report")
    expect first.json_at("saved_tons") == "181.424"
    expect first.json_at("combines.1.minutes")
      == `{"moving":30,"dew":105,"cutting":20,"no_cart_sent":565}`
    expect first.json_at("combines.1.timeline.3")
      == `{"from":"10:35","to":"20:00","activity":"no_cart_sent"}`

    play(ann, coop)
    second = ann.get("{coop}/days/2/report")
    expect second.text_at("coop") == " " and second.json_at("saved_tons") == "182.038"
    expect second.json_at("combines.1.timeline.2")
      == `{"from":"10:05","to":"13:30","activity":"carts_elsewhere"}`

    kill()
    start([])
    expect ann.get("{coop}/days/1/report").body == first.body
    expect ann.get("{coop}/days/2/report").body == second.body
  })
}
