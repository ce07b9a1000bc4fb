// The routes by which farmers book their farms.
import error
import json { Json }
import server/http { Created, MaybeStaff, Reply, Request, Response }
import server/members { Members }
import server/private_rows { Private }
import server/verbs { Verbs }
import ./access { Booker, Viewer }
import ./farm_views { FarmView }
import ./record_rules { inside }
import ./revision
import ./roads { Place }
import ./state { database, Farm, Name, State }
import ./station_routes

pub fn add_routes(edit router: http.Router<Text>) {
  router.read("GET /farms", list)
  router.read("GET /farms/:id", show)
  router.write("POST /farms", book)
  router.write("PATCH /farms/:id", correct)
  router.write("DELETE /farms/:id", cancel)
}

// The accounts are read last, so that they have the farmer of every farm.
fn saved_with_accounts() -> (Frozen<State>, Frozen<Members>) {
  state = database.state()
  (state, database.members())
}

data FarmList is Json { farms: List<FarmView> }

fn list(by: MaybeStaff<Text>, request: Request) -> FarmList {
  (state, accounts) = saved_with_accounts()
  request.compute(() => {
    viewer = access.viewer_for(by)
    FarmList {
      farms: viewer.farm_ids(state).map(id => farm_views.farm_view(state, accounts, viewer, id)),
    }
  })
}

data SlipPage is http.Query { slips_from: Text = "" }

fn show(by: MaybeStaff<Text>, request: Request, id: Str, page: SlipPage) -> FarmView {
  (state, accounts) = saved_with_accounts()
  request.compute(() => {
    farm_views.farm_view(state, accounts, access.viewer_for(by), id, page.slips_from)
  })
}

data FarmForm is Json { name: Name, station: Text, place: Place }

fn book(booker: Booker, request: Request, form: FarmForm) -> Response {
  booker.write(request, (state, tx, viewer) => {
    station_routes.check_station(state, form.station)
    form.place.check_in_americas()
    id = tx.new_id()
    farm = Farm { name: form.name, station: form.station, place: form.place }
    row = Private(tx.user_id, farm)
    revision.apply(edit state, tx.now, :booking(id), draft => draft.farms.insert(id, row))
    Created(farm_views.farm_view(state, tx.members, viewer, id)).respond()
  })
}

fn correct_farm(edit state: State, now: Moment, viewer: Viewer, id: Str, form: FarmForm) {
  // The farm gets the new details, and keeps its farmer, its fields and their cuts.
  claim if succeeds {
    (old state).farms.row(id) is some(was)
      and state.farms.row(id) is some(stored)
      and stored.owner == was.owner
      and inside(stored).fields == inside(was).fields
      and inside(stored).name == form.name
      and inside(stored).station == form.station
      and inside(stored).place == form.place
  }

  // No other farm changes, and nor does any machine or run.
  claim state.farms.differs_only_at(old state.farms, id)
  claim identical(state.machines, old state.machines)

  station_routes.check_station(state, form.station)
  revision.apply(edit state, now, :booking(id), draft => {
    access.change_farm(edit draft, viewer, id, farm => {
      if form.place != farm.place {
        form.place.check_in_americas()
        if not farm.cuts().is_empty() {
          fail error.conflict(
            "the crew has started, so the place can't change",
            code: "already_cut",
          )
        }
      }

      farm.name = form.name
      farm.station = form.station
      farm.place = form.place
    })
  })
}

fn correct(booker: Booker, request: Request, id: Str, patch: http.Patch<FarmForm>) -> Response {
  booker.write(request, (state, tx, viewer) => {
    Farm { name, station, place, .. } = viewer.farm(state, id)
    form = patch.applied_to(FarmForm { name, station, place })
    correct_farm(edit state, tx.now, viewer, id, form)
    http.json_of(200, farm_views.farm_view(state, tx.members, viewer, id))
  })
}

fn cancel(booker: Booker, request: Request, id: Str) -> Response {
  booker.write(request, (state, tx, viewer) => {
    if not viewer.may_cancel(viewer.farm(state, id)) {
      fail error.conflict("the crew has started, so only the boss can cancel", code: "already_cut")
    }

    revision.apply(edit state, tx.now, :booking(id), draft => {
      draft.farms.remove(id)
      draft.forecasts.remove(id)
      _ = draft.slips.remove_range(:under(id))
    })

    http.empty(204)
  })
}
