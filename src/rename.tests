// Renames co-ops over HTTP.
import json
import server/scenarios { Reply, TestClient, anonymous, kill, start }
import ./main { agree, day_soon, found_named, invite, is_name_refusal, sign_up, with_server }

with scenarios

// Returns Ann, Bob, and the path of a co-op that she has founded and he has joined.
fn set_up_vally() -> (TestClient, TestClient, Text) {
  (ann, bob) = (sign_up("ann"), sign_up("bob"))
  coop = "/coops/{ann.post("/coops", `{"name":"Vally","farms":3,"seed":1}`).text_at("id")}"
  expect invite(ann, coop, bob).status() == 201
  (ann, bob, coop)
}

fn send_name(caller: TestClient, coop: Str, name: Str) -> Reply {
  caller.put("{coop}/name", json.object().put("name", name).finish())
}

test "every neighbor sees a new name, even after a restart, and no other co-op gets it" {
  with_server(() => {
    (ann, bob, coop) = set_up_vally()
    other = "/coops/{found_named(ann, "Vally").text_at("id")}"
    reply = send_name(bob, coop, "Valley")
    expect reply.status() == 200 and reply.text_at("name") == "Valley"
    expect "/coops/{reply.text_at("id")}" == coop and reply.int_at("revision") == 1

    for restarts in [false, true] {
      if restarts {
        kill()
        start([])
      }

      for neighbor in [ann, bob] {
        expect neighbor.get(coop).body == reply.body
        expect neighbor.get("/coops").text_at("coops.0.name") == "Valley"
      }

      expect ann.get(other).text_at("name") == "Vally"
      expect ann.get("/coops").text_at("coops.1.name") == "Vally"
    }
  })
}

test "a new name leaves an agreement standing, and is in the next report" {
  with_server(() => {
    (ann, bob, coop) = set_up_vally()
    before = ann.put("{coop}/days/1/ready", `{"revision":1}`)
    after = send_name(bob, coop, "Valley")
    expect after.json_at("neighbors.0.is_ready") == "true"
    expect after.json_at("neighbors.1.is_ready") == "false"
    expect after.text_at("runs_at") == before.text_at("runs_at")
    expect after.body == before.body.replace("Vally", "Valley") and day_soon(ann, coop) == 1

    expect bob.put("{coop}/days/1/ready", `{"revision":1}`).status() == 200
    expect day_soon(ann, coop) == 2
    expect ann.get("{coop}/days/1/report").text_at("coop") == "Valley"
  })
}

test "a bad name is refused just as a new co-op's is" {
  with_server(() => {
    (ann, _, coop) = set_up_vally()
    bodies: List<Text> = [
      `{"name":""}`,
      `{"name":"   "}`,
      `{"name":"a\nb"}`,
      json.object().put("name", "x".repeat(81)).finish(),
      `{"name":7}`,
      `{}`,
    ]

    for body in bodies {
      reply = ann.put("{coop}/name", body)
      expect is_name_refusal(reply) and reply.body == ann.post("/coops", body).body
      expect ann.get(coop).text_at("name") == "Vally"
    }
  })
}

test "a name is kept as sent, and the latest one stands" {
  with_server(() => {
    (ann, _, coop) = set_up_vally()
    for name in ["Vally", "\u{e9}".repeat(80), " Hill Farms "] {
      reply = send_name(ann, coop, name)
      expect reply.status() == 200 and reply.text_at("name") == name
    }

    expect ann.get(coop).text_at("name") == " Hill Farms "
    expect send_name(ann, coop, "Vally").text_at("name") == "Vally"
  })
}

test "only a neighbor may rename a co-op, and its invitation still works" {
  with_server(() => {
    (ann, bob, coop) = set_up_vally()
    cy = sign_up("cy")
    invitation = ann.get("{coop}/invitation").body
    expect send_name(ann, coop, "Valley").status() == 200
    expect send_name(cy, coop, "Mine").status() == 404
    expect send_name(anonymous(), coop, "Mine").status() == 401
    expect send_name(cy, coop, "").body == send_name(cy, "/coops/nowhere", "").body

    expect cy.post("{coop}/neighbors", invitation).text_at("name") == "Valley"
    expect bob.delete("{coop}/neighbors/me").status() == 204
    expect send_name(bob, coop, "Mine").status() == 404
    expect cy.get(coop).text_at("name") == "Valley"
  })
}
