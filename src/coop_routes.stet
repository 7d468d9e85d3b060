// The routes for starting a co-op, looking at it, renaming it, joining it, leaving it and looking
// back on it.
import error
import json { Json }
import server/http { Created, Reply, Request, Response, SignedIn }
import server/saved_state { Tx }
import server/verbs { Verbs }
import ./coop { Coop, EveningMinutes, ReadableName, Terms }
import ./coop_view { CoopSummary, CoopView }
import ./debrief_view { DebriefView }
import ./field { FarmCount }
import ./state { database }

pub fn add_routes(edit router: http.Router<Text>) {
  router.write("POST /coops", create)
  router.read("GET /coops", list)
  router.read("GET /coops/:id", show)
  router.write("PUT /coops/:id/name", rename)
  router.read("GET /coops/:id/invitation", show_invitation)
  router.write("POST /coops/:id/neighbors", join)
  router.write("DELETE /coops/:id/neighbors/me", leave)
  router.read("GET /coops/:id/debrief", show_debrief)
}

data NewCoop is Json {
  name: ReadableName,
  farms: FarmCount = 3,
  evening_minutes: EveningMinutes = 24 * 60,
  seed: u32?,
}

fn create(caller: SignedIn<Text>, request: Request, new: NewCoop) -> Response {
  database.write(request, caller, (state, tx) => {
    seed = new.seed else u32(Random.below(1 << 32))
    terms = Terms {
      founding_name: new.name,
      farms: new.farms,
      seed,
      evening_minutes: new.evening_minutes,
    }

    coop = Coop(terms, tx.user_id, member_name(tx), tx.now)
    id = state.add_coop(edit tx, coop)
    Created(CoopView.of(id, coop)).respond()
  })
}

data CoopList is Json { coops: List<CoopSummary> }

fn list(caller: SignedIn<Text>, request: Request) -> CoopList {
  database.read(request, state => {
    CoopList { coops: state.coops_of(caller).map(((id, coop)) => CoopSummary.of(id, coop)) }
  })
}

fn show(caller: SignedIn<Text>, request: Request, id: Str) -> CoopView {
  database.read(request, state => CoopView.of(id, state.coop(caller, id)))
}

data NewName is Json { name: ReadableName }

fn rename(caller: SignedIn<Text>, request: Request, id: Str, sent: NewName) -> Response {
  database.write(request, caller, (state, tx) => {
    renamed = state.change_coop(tx, id, coop => coop.rename(sent.name))
    http.json_of(200, CoopView.of(id, renamed))
  })
}

data Invitation is Json { invitation: Text }

fn show_invitation(caller: SignedIn<Text>, request: Request, id: Str) -> Invitation {
  database.read(request, state => Invitation { invitation: state.coop(caller, id).invitation })
}

fn join(caller: SignedIn<Text>, request: Request, id: Str, sent: Invitation) -> Response {
  database.write(request, caller, (state, tx) => {
    coop = state.join(tx, id, sent.invitation, member_name(tx))
    Created(CoopView.of(id, coop)).respond()
  })
}

fn leave(caller: SignedIn<Text>, request: Request, id: Str) -> Response {
  database.write(request, caller, (state, tx) => {
    state.leave(tx, id)
    http.empty(204)
  })
}

// The replays run on another thread, so that they don't hold up other requests.
fn show_debrief(caller: SignedIn<Text>, request: Request, id: Str) -> DebriefView {
  coop = database.read(request, state => state.coop(caller, id))
  request.compute(() => DebriefView.of(coop))
}

fn member_name(tx: Tx) -> Text { error.found(tx.members.get(tx.user_id)).name }
