// The boss's routes for sending a machine on a run, and for seeing first what that would cost.
import error
import json { Json }
import time
import server/http { Request, Response, Staff }
import server/verbs { Verbs }
import ./access { Viewer }
import ./calendar
import ./crew_views { Named }
import ./farm_views { WindowView }
import ./loss { Bushels }
import ./machine_routes
import ./promise { Reason }
import ./revision
import ./state { database, Machine, Run, State }

pub fn add_routes(edit router: http.Router<Text>) {
  router.write("PUT /machines/:id/run", set)
  router.read("POST /machines/:id/run/preview", preview)
}

type FarmIds = List<Text> where it.size <= 50, "can have at most 50 farms"
data RunForm is Json { farms: FarmIds, through: time.Date? }

// Returns none for an empty list, which removes the run.
fn RunForm.run(self, state: State, now: Moment) -> Run? {
  (through, today) = (@through?.day_number(), state.today(now))
  if through is some(day) {
    is_ahead = today <= day and calendar.is_near(day, today)
    error.check(is_ahead, "through must be from today to a year ahead")
  }

  if @farms.is_empty() { return none }
  error.check(@farms.all(id => state.farms.has(id)), "there's no such farm")
  error.check(Set.of(@farms).size == @farms.size, "a farm is listed twice")
  Run { farms: @farms, through: through else fail error.bad_request("through is needed") }
}

// Setting a run and previewing it both do this, so they can't disagree.
fn set_run(edit state: State, now: Moment, id: Str, form: RunForm) -> Machine {
  var machine = error.found(state.machines.get(id))
  machine.run = form.run(state, now)
  revision.apply(edit state, now, :run(machine.name), draft => draft.machines.put(id, machine))
  machine
}

fn set(boss: Staff<Text>, request: Request, id: Str, form: RunForm) -> Response {
  database.write(request, boss, (state, tx) => {
    machine = set_run(edit state, tx.now, id, form)
    http.json_of(200, machine_routes.view(state, id, machine))
  })
}

data Totals { lost_bushels: Bushels, road_miles: Int }

fn Totals.of(state: State, viewer: Viewer) -> Totals {
  fields = viewer.farm_ids(state).flat_map(id => viewer.forecast(state, id).fields)
  Totals {
    lost_bushels: fields.sum(field => field.loss),
    road_miles: fields.sum(field => field.visits.sum(visit => Int(visit.road_miles))),
  }
}

data AddedSlip { farm: Named, promised: WindowView, arrival: time.Date?, reason: Reason }
AddedSlip is Json { writes_null = true }

// The slips of the latest revision, in the order of booking.
fn latest_slips(state: State, viewer: Viewer) -> List<AddedSlip> {
  viewer.farm_ids(state).filter_map(id => {
    slip = try viewer.open(try state.slips.get((id, state.revisions)))
    AddedSlip {
      farm: Named { id, name: viewer.farm(state, id).name },
      promised: WindowView.of(slip.promised),
      arrival: slip.arrival.map(day => calendar.date_of(day)),
      reason: slip.reason,
    }
  })
}

data Preview is Json { slips: List<AddedSlip>, before: Totals, after: Totals }

fn preview(boss: Staff<Text>, request: Request, id: Str, form: RunForm) -> Preview {
  now = Clock.now()
  database.read(request, saved => {
    viewer = access.viewer_for_boss(boss)
    var state = copy saved

    // If the daily revision is late, what it costs isn't part of the run's price.
    // allow(lost-edit): a preview works on a copy of the data, which is then dropped.
    revision.catch_up(edit state, now)
    before = Totals.of(state, viewer)
    _ = set_run(edit state, now, id, form)
    Preview { slips: latest_slips(state, viewer), before, after: Totals.of(state, viewer) }
  })
}
