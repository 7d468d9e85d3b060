// The routes for starting a co-op.
import error
import json { Json }
import server/http { Created, Reply, Request, Response, SignedIn }
import server/saved_state { Tx }
import server/verbs { Verbs }
import ./coop { Coop, CoopName }
import ./field { FarmCount }
import ./state { database }

pub fn add_routes(edit router: http.Router<Text>) { router.write("POST /coops", create) }

data NewCoop is Json { name: CoopName, farms: FarmCount = 3 }
data CoopView is Json { id: Text, name: Text }

fn create(caller: SignedIn<Text>, request: Request, new: NewCoop) -> Response {
  database.write(request, caller, (state, tx) => {
    coop = Coop(new.name, new.farms, tx.user_id, member_name(tx))
    id = state.add_coop(edit tx, coop)
    Created(CoopView { id, name: coop.name }).respond()
  })
}

fn member_name(tx: Tx) -> Text { error.found(tx.members.get(tx.user_id)).name }
