// The routes for weather stations.
import json { Json }
import server/http { Created, Reply, Request, Response, SignedIn, Staff }
import server/verbs { Verbs }
import ./state { database, Name, Station }
import ./weather { Normals }

pub fn add_routes(edit router: http.Router<Text>) {
  router.read("GET /stations", list)
  router.write("POST /stations", create)
}

data StationForm is Json { name: Name, normals: Normals }
data StationView is Json { id: Text, name: Text, normals: Normals }
data StationList is Json { stations: List<StationView> }

fn view(id: Str, station: Station) -> StationView {
  StationView { id, name: station.name, normals: station.normals }
}

fn list(_: SignedIn<Text>, request: Request) -> StationList {
  database.read(request, state => {
    StationList {
      stations: state.stations.all().to_list().map(((id, station)) => view(id, station)),
    }
  })
}

fn create(boss: Staff<Text>, request: Request, form: StationForm) -> Response {
  database.write(request, boss, (state, tx) => {
    id = tx.new_id()
    station = Station { name: form.name, normals: form.normals }
    state.stations.insert(id, station)
    Created(view(id, station)).respond()
  })
}
