// The boss's view of the whole schedule.
import json { Json }
import time
import server/http { Request, Staff }
import server/verbs { Verbs }
import ./access
import ./calendar { date_of }
import ./crew_views { Named }
import ./schedule { Acres, Visit }
import ./state { database }

pub fn add_routes(edit router: http.Router<Text>) { router.read("GET /schedule", show_schedule) }

// `leave_by` is the last date on which the machine can set out and still be on time.
data Move { miles: Int, minutes: Int, leave_by: time.Date }

data Stop {
  date: time.Date,
  start_minute: Int,
  minutes: Int,
  farm: Named,
  field: Named,
  acres: Acres,
  move: Move?,
}

Stop is Json { writes_null = true }

fn Stop.of(visit: Visit, farm: Named, field: Named) -> Stop {
  Visit { day, start_minute, minutes, acres, road_miles, road_minutes, .. } = visit
  leave_by = date_of(day + (start_minute - road_minutes).floor_div(schedule.minutes_per_day))
  move: Move? = if road_miles == 0 {
    none
  } else {
    Move { miles: road_miles, minutes: road_minutes, leave_by }
  }

  Stop { date: date_of(day), start_minute, minutes, farm, field, acres, move }
}

data Route { id: Text, name: Text, stops: List<Stop> }
data Unscheduled { farm: Named, field: Named, acres: Acres }
data ScheduleView is Json { machines: List<Route>, unscheduled: List<Unscheduled> }

fn show_schedule(boss: Staff<Text>, request: Request) -> ScheduleView {
  database.read(request, state => {
    var routes = Map<Text, Route>(), unscheduled = List<Unscheduled>()
    for (id, machine) in state.machines.all().to_list() {
      routes[id] = Route { id, name: machine.name, stops: [] }
    }

    crew_views.for_each_field(state, access.viewer_for_boss(boss), (farm, field, expected) => {
      for visit in expected.visits {
        edit route = routes.get(visit.machine) else panic("a retired machine has no visits")
        route.stops.push(Stop.of(visit, farm, field))
      }

      if expected.unscheduled > 0 {
        unscheduled.push(Unscheduled { farm, field, acres: expected.unscheduled })
      }
    })

    var machines = routes.values()
    for edit route in machines { route.stops.sort_by(stop => (stop.date, stop.start_minute)) }
    ScheduleView { machines, unscheduled }
  })
}
