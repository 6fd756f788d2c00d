// The routes by which headquarters keeps the map.
import error
import server/http { Created, Reply, Request, Response, SignedIn }
import server/verbs { Verbs }
import ./access
import ./replies { Listing, Paging, WithId, listing, with_id }
import ./state { database }
import ./territory { Neighborhood }

pub fn add_routes(edit router: http.Router<Text>) {
  // allow(mass-assignment): headquarters sets every field of the map.
  router.write("POST /neighborhoods", add_neighborhood)

  // allow(mass-assignment): as above.
  router.write("PUT /neighborhoods/:id", correct_neighborhood)
  router.read("GET /neighborhoods", list_neighborhoods)
}

fn add_neighborhood(caller: SignedIn<Text>, request: Request, new: Neighborhood) -> Response {
  database.write(request, caller, (state, tx) => {
    access.writer_for(tx).permit(:edit_map)
    id = tx.new_id()
    state.neighborhoods.insert(id, new)
    Created(with_id(id, new)).respond()
  })
}

fn correct_neighborhood(
  caller: SignedIn<Text>,
  request: Request,
  id: Str,
  new: Neighborhood,
) -> Response {
  database.write(request, caller, (state, tx) => {
    access.writer_for(tx).permit(:edit_map)
    if not state.neighborhoods.has(id) { fail error.not_found() }
    state.neighborhoods.put(id, new)
    http.json_of(200, with_id(id, new))
  })
}

fn list_neighborhoods(
  caller: SignedIn<Text>,
  request: Request,
  paging: Paging,
) -> Listing<WithId<Neighborhood>> {
  access.viewer_for(caller).permit(:see_map)
  database.read(request, state => {
    listing(
      state.neighborhoods.all().page(paging.from, paging.limit, (id, row) => with_id(id, row))
    )
  })
}
