// The crops that gardeners can choose from.
import error
import json { Json }
import server/http { Request, Response, SignedIn, Staff }
import server/verbs { Verbs }
import /src/crops { Crop, CropName }
import /src/state { State, database }

pub fn add_routes(edit router: http.Router<Text>) {
  router.read("GET /crops", list)

  // allow(mass-assignment): the steward sets every field of a crop.
  router.write("PUT /crops/:name", define)
  router.write("DELETE /crops/:name", remove)
}

pub data Catalog is Json { crops: Map<Text, Crop> }

fn list(_: SignedIn<Text>, request: Request) -> Catalog {
  database.read(request, state => catalog(state))
}

pub fn catalog(state: State) -> Catalog { Catalog { crops: state.crops.all().to_map() } }

fn define(steward: Staff<Text>, request: Request, name: Str, crop: Crop) -> Response {
  checked = error.check_field("name", CropName.of(name), "must be 1 to 30 of a to z, 0 to 9 and -")
  database.write(request, steward, (state, _) => {
    state.crops.put(checked, crop)
    http.json_of(200, crop)
  })
}

fn remove(steward: Staff<Text>, request: Request, name: Str) -> Response {
  database.write(request, steward, (state, _) => {
    _ = error.found(state.crops.get(name))
    state.crops.remove(name)
    http.empty(204)
  })
}
