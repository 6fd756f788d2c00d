// The routes by which headquarters keeps the map.
import server/http { Created, Reply, Request, Response, SignedIn }
import server/verbs { Verbs }
import ./access
import ./replies { with_id }
import ./state { database }
import ./territory { Neighborhood }

pub fn add_routes(edit router: http.Router<Text>) {
  // allow(mass-assignment): headquarters sets every field of the map.
  router.write("POST /neighborhoods", add_neighborhood)
}

fn add_neighborhood(caller: SignedIn<Text>, request: Request, new: Neighborhood) -> Response {
  database.write(request, caller, (state, tx) => {
    access.writer_for(tx).permit(:edit_map)
    id = tx.new_id()
    state.neighborhoods.insert(id, new)
    Created(with_id(id, new)).respond()
  })
}
