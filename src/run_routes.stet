// The boss's routes for sending a machine on a run.
import error
import json { Json }
import time
import server/http { Request, Response, Staff }
import server/verbs { Verbs }
import ./calendar
import ./machine_routes
import ./revision
import ./state { database, Run, State }

pub fn add_routes(edit router: http.Router<Text>) { router.write("PUT /machines/:id/run", set) }

type FarmIds = List<Text> where it.size <= 50, "can have at most 50 farms"
data RunForm is Json { farms: FarmIds, through: time.Date? }

// Returns none for an empty list, which removes the run.
fn RunForm.run(self, state: State, now: Moment) -> Run? {
  (through, today) = (@through?.day_number(), state.today(now))
  if through is some(day) {
    is_ahead = today <= day and calendar.is_near(day, today)
    error.check(is_ahead, "through must be from today to a year ahead")
  }

  if @farms.is_empty() { return none }
  error.check(@farms.all(id => state.farms.has(id)), "there's no such farm")
  error.check(Set.of(@farms).size == @farms.size, "a farm is listed twice")
  Run { farms: @farms, through: through else fail error.bad_request("through is needed") }
}

fn set(boss: Staff<Text>, request: Request, id: Str, form: RunForm) -> Response {
  database.write(request, boss, (state, tx) => {
    var machine = error.found(state.machines.get(id))
    machine.run = form.run(state, tx.now)
    revision.apply(edit state, tx.now, :run(machine.name), draft => draft.machines.put(id, machine))
    http.json_of(200, machine_routes.view(state, id, machine))
  })
}
