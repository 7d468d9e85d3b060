// Which names a co-op may have, and what renaming one does, as players see it over HTTP.
import json
import tasks
import server/scenarios { Reply, TestClient, anonymous, kill, start, wait }
import ./helpers {
  agree, assign, day_soon, found_coop, home_fields, invite, play, sign_up, small_fleet,
  with_old_data, with_server,
}

with scenarios

fn found_named(founder: TestClient, name: Str) -> Reply {
  founder.post("/coops", json.object().put("name", name).finish())
}

fn is_name_refusal(reply: Reply) -> Bool {
  reply.status() == 400
    and reply.text_at("error") == "bad_request"
    and reply.text_at("field") == "name"
}

test "a name that's only white space or has a control character is refused like an empty one" {
  with_server(() => {
    ann = sign_up("ann")
    for name in ["", " ", "\t", "a\nb", "a\u{1b}[2Jb", "\u{a0}\u{3000}", "a".repeat(81)] {
      expect is_name_refusal(found_named(ann, name))
    }

    expect ann.get("/coops").int_at("coops.size") == 0
    for at, name in [" Valley ", "Vallée 🌾"] {
      expect found_named(ann, name).text_at("name") == name
      expect ann.get("/coops").text_at("coops.{at}.name") == name
    }
  })
}

// These have the characters on both sides of each limit. A joiner holds an emoji's parts together.
table Letter     | spelling: Str | is_space: Bool | is_control: Bool {
  null           | "\u{0}"       | false          | true
  line_feed      | "\n"          | true           | true
  unit_separator | "\u{1f}"      | false          | true
  space          | " "           | true           | false
  tilde          | "~"           | false          | false
  delete         | "\u{7f}"      | false          | true
  next_line      | "\u{85}"      | true           | true
  last_control   | "\u{9f}"      | false          | true
  no_break_space | "\u{a0}"      | true           | false
  joiner         | "\u{200d}"    | false          | false
  line_separator | "\u{2028}"    | true           | false
  wide_space     | "\u{3000}"    | true           | false
  sheaf          | "🌾"          | false          | false
}

test "a name is kept as sent, unless it's all white space or has a control character" (
  letters: List<Letter>,
) {
  with_server(() => {
    ann = sign_up("ann")
    name = letters.map(letter => letter.spelling).join("")
    reply = found_named(ann, name)
    if letters.size > 80
        or letters.all(each => each.is_space)
        or letters.any(each => each.is_control) {
      expect is_name_refusal(reply) and ann.get("/coops").int_at("coops.size") == 0
    } else {
      expect reply.status() == 201 and ann.get("/coops").text_at("coops.0.name") == name
    }
  })
}

// Returns Ann, Bob, and the path of a co-op that she has founded and he has joined.
fn set_up_vally() -> (TestClient, TestClient, Text) {
  (ann, bob) = (sign_up("ann"), sign_up("bob"))
  coop = "/coops/{ann.post("/coops", `{"name":"Vally","farms":3,"seed":1}`).text_at("id")}"
  expect invite(ann, coop, bob).status() == 201
  (ann, bob, coop)
}

fn send_name(caller: TestClient, coop: Str, name: Str) -> Reply {
  caller.put("{coop}/name", json.object().put("name", name).finish())
}

test "every neighbor sees a new name, even after a restart, and no other co-op gets it" {
  with_server(() => {
    (ann, bob, coop) = set_up_vally()
    other = "/coops/{found_named(ann, "Vally").text_at("id")}"
    reply = send_name(bob, coop, "Valley")
    expect reply.status() == 200 and reply.text_at("name") == "Valley"
    expect "/coops/{reply.text_at("id")}" == coop and reply.int_at("revision") == 1

    for restarts in [false, true] {
      if restarts {
        kill()
        start([])
      }

      for neighbor in [ann, bob] {
        expect neighbor.get(coop).body == reply.body
        expect neighbor.get("/coops").text_at("coops.0.name") == "Valley"
      }

      expect ann.get(other).text_at("name") == "Vally"
      expect ann.get("/coops").text_at("coops.1.name") == "Vally"
    }
  })
}

test "a new name leaves an agreement standing, and is in the next report" {
  with_server(() => {
    (ann, bob, coop) = set_up_vally()
    before = ann.put("{coop}/days/1/ready", `{"revision":1}`)
    after = send_name(bob, coop, "Valley")
    expect after.json_at("neighbors.0.is_ready") == "true"
    expect after.json_at("neighbors.1.is_ready") == "false"
    expect after.text_at("runs_at") == before.text_at("runs_at")
    expect after.body == before.body.replace("Vally", "Valley") and day_soon(ann, coop) == 1

    expect bob.put("{coop}/days/1/ready", `{"revision":1}`).status() == 200
    expect day_soon(ann, coop) == 2
    expect ann.get("{coop}/days/1/report").text_at("coop") == "Valley"
  })
}

test "a bad name is refused just as a new co-op's is" {
  with_server(() => {
    (ann, _, coop) = set_up_vally()
    bodies: List<Text> = [
      `{"name":""}`,
      `{"name":"   "}`,
      `{"name":"a\nb"}`,
      json.object().put("name", "x".repeat(81)).finish(),
      `{"name":7}`,
      `{}`,
    ]

    for body in bodies {
      reply = ann.put("{coop}/name", body)
      expect is_name_refusal(reply) and reply.body == ann.post("/coops", body).body
      expect ann.get(coop).text_at("name") == "Vally"
    }
  })
}

test "a name is kept as sent, and the latest one stands" {
  with_server(() => {
    (ann, _, coop) = set_up_vally()
    for name in ["Vally", "\u{e9}".repeat(80), " Hill Farms "] {
      reply = send_name(ann, coop, name)
      expect reply.status() == 200 and reply.text_at("name") == name
    }

    expect ann.get(coop).text_at("name") == " Hill Farms "
    expect send_name(ann, coop, "Vally").text_at("name") == "Vally"
  })
}

test "only a neighbor may rename a co-op, and its invitation still works" {
  with_server(() => {
    (ann, bob, coop) = set_up_vally()
    cy = sign_up("cy")
    invitation = ann.get("{coop}/invitation").body
    expect send_name(ann, coop, "Valley").status() == 200
    expect send_name(cy, coop, "Mine").status() == 404
    expect send_name(anonymous(), coop, "Mine").status() == 401
    expect send_name(cy, coop, "").body == send_name(cy, "/coops/nowhere", "").body

    expect cy.post("{coop}/neighbors", invitation).text_at("name") == "Valley"
    expect bob.delete("{coop}/neighbors/me").status() == 204
    expect send_name(bob, coop, "Mine").status() == 404
    expect cy.get(coop).text_at("name") == "Valley"
  })
}

test "a co-op that's renamed every evening harvests as its twin does, and its reports never change" {
  with_server(() => {
    ann = sign_up("ann")
    (coop, twin) = (found_coop(ann), found_coop(ann))
    for path in [coop, twin] { assign(ann, path, small_fleet, home_fields) }
    for day in 1..=6 {
      expect send_name(ann, coop, "Team {day}").status() == 200
      for path in [coop, twin] { play(ann, path) }
    }

    expect send_name(ann, coop, "After the rain").text_at("name") == "After the rain"
    kill()
    start([])
    for day in 1..=6 {
      unrenamed = ann.get("{twin}/days/{day}/report").body
      expect ann.get("{coop}/days/{day}/report").body
        == unrenamed.replace(`"ann"`, "\"Team {day}\"")
    }

    debrief = ann.get("{coop}/debrief")
    expect debrief.status() == 200 and debrief.body == ann.get("{twin}/debrief").body
    expect not ann.get(coop).contains("runs_at")
  })
}

test "a co-op that was stored with an unreadable name can be renamed, and its old report keeps it" {
  with_old_data(:without_carts_elsewhere, ann => {
    coop = "/coops/{ann.get("/coops").text_at("coops.0.id")}"
    first = ann.get("{coop}/days/1/report")
    expect first.text_at("coop") == " " and is_name_refusal(send_name(ann, coop, " "))
    for name in ["Vally", "Valley"] { expect send_name(ann, coop, name).text_at("name") == name }
    expect is_name_refusal(send_name(ann, coop, " "))
    play(ann, coop)

    kill()
    start([])
    expect ann.get("/coops").text_at("coops.0.name") == "Valley"
    expect ann.get("{coop}/days/1/report").body == first.body
    expect ann.get("{coop}/days/2/report").text_at("coop") == "Valley"
  })
}

test "an evening ends on time, however late in it the co-op is renamed" {
  with_server(() => {
    ann = sign_up("ann")
    coop = "/coops/{ann.post("/coops", `{"name":"V","evening_minutes":10}`).text_at("id")}"
    wait(9m + 50s)
    expect send_name(ann, coop, "Valley").status() == 200 and day_soon(ann, coop) == 1
    wait(8s)
    expect day_soon(ann, coop) == 2
  })
}

test "two renames that race the last agreement both succeed, and the day runs once" {
  with_server(() => {
    (ann, bob, coop) = set_up_vally()
    expect agree(ann, coop).status() == 200
    calls = [
      bob.new_request("PUT", "{coop}/days/1/ready", `{"revision":1}`),
      ann.new_request("PUT", "{coop}/name", `{"name":"Hill"}`),
      bob.new_request("PUT", "{coop}/name", `{"name":"Dale"}`),
    ]

    replies = simulate(only: [], () => tasks.map_index(3, at => calls[at].send()))
    expect replies.all(reply => reply.status() == 200) and day_soon(ann, coop) == 2
    expect replies[1].text_at("name") == "Hill" and replies[2].text_at("name") == "Dale"
    expect ann.get(coop).text_at("name") is "Hill" | "Dale"
    expect ann.get("{coop}/days/1/report").text_at("coop") is "Vally" | "Hill" | "Dale"
  })
}
