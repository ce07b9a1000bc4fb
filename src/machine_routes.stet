// The boss's routes for the crew's machines.
import error
import format
import json { Json }
import time
import server/http { Created, Reply, Request, Response, Staff }
import server/verbs { Verbs }
import ./calendar { Day }
import ./revision
import ./roads { Place }
import ./schedule { AcresPerHour, Mph }
import ./state { database, Machine, Name, State }
import ./track { Track }

pub fn add_routes(edit router: http.Router<Text>) {
  router.read("GET /machines", list)
  router.write("POST /machines", create)
  router.write("PATCH /machines/:id", update)
  router.write("DELETE /machines/:id", retire)
}

data MachineForm is Json {
  name: Name,
  acres_per_hour: AcresPerHour,
  road_mph: Mph,
  place: Place,
  available_from: time.Date?,
}

fn MachineForm.of(machine: Machine) -> MachineForm {
  Machine { name, acres_per_hour, road_mph, available_from, track, .. } = machine
  MachineForm {
    name,
    acres_per_hour,
    road_mph,
    place: track.place(),
    available_from: calendar.date_of(available_from),
  }
}

fn MachineForm.machine(self, today: Day) -> Machine {
  available_from = @available_from.map(date => date.day_number()) else today
  error.check(
    not calendar.is_too_far_ahead(available_from, today),
    "available_from can be at most a year ahead",
  )
  Machine {
    name: @name,
    acres_per_hour: @acres_per_hour,
    road_mph: @road_mph,
    available_from,
    track: Track(@place, available_from, added_on: today),
  }
}

// Returns the machine as the form has it, with its track and its run kept and any move added.
fn MachineForm.revised(self, before: Machine, today: Day) -> Machine {
  // The only move that's still to come is the one that the boss is shown.
  claim if succeeds {
    every move in result.track.sightings {
      move.day <= today or (move.day == result.available_from and move.place == @place)
    }
  }

  // No change loses such a move, or puts it on any day but the one that was asked for.
  claim if succeeds and before.track.sightings.any(move => move.day > today) {
    result.track.sightings.last() is some(move)
      and move.place == @place
      and move.day == max(@available_from?.day_number() else today, today)
  }

  var machine = Machine { ..@machine(today), track: before.track, run: before.run }
  is_moved = @place != before.track.place()
  if is_moved { @place.check_in_americas() }

  // Any other change, such as a breakdown, says nothing of where the machine is.
  if is_moved or before.track.is_waiting(today) {
    machine.available_from = max(machine.available_from, today)
    machine.track.report(@place, machine.available_from, today)
  }

  machine
}

data RunView { farms: List<Text>, through: time.Date }
pub type MachineView { id: Text, details: format.Flat<MachineForm>, run: RunView? }
pub MachineView is Json { writes_null = true }
data MachineList is Json { machines: List<MachineView> }

pub fn view(state: State, id: Str, machine: Machine) -> MachineView {
  run = state.run_of(machine)
    .map(it => RunView { farms: it.farms, through: calendar.date_of(it.through) })
  MachineView { id, details: format.Flat(MachineForm.of(machine)), run }
}

fn list(_: Staff<Text>, request: Request) -> MachineList {
  database.read(request, state => {
    MachineList {
      machines: state.machines.all().to_list().map(((id, machine)) => view(state, id, machine)),
    }
  })
}

fn create(boss: Staff<Text>, request: Request, form: MachineForm) -> Response {
  database.write(request, boss, (state, tx) => {
    form.place.check_in_americas()
    id = tx.new_id()
    machine = form.machine(state.today(tx.now))
    revision.apply(edit state, tx.now, :machine_added(machine.name), draft => {
      draft.machines.insert(id, machine)
    })

    Created(view(state, id, machine)).respond()
  })
}

// This is how the boss reports a road move or a breakdown.
fn update(
  boss: Staff<Text>,
  request: Request,
  id: Str,
  patch: http.Patch<MachineForm>,
) -> Response {
  database.write(request, boss, (state, tx) => {
    today = state.today(tx.now)
    before = error.found(state.machines.get(id))
    machine = patch.applied_to(MachineForm.of(before)).revised(before, today)
    revision.apply(edit state, tx.now, :machine_changed(machine.name), draft => {
      draft.machines.put(id, machine)
    })

    http.json_of(200, view(state, id, machine))
  })
}

fn retire(boss: Staff<Text>, request: Request, id: Str) -> Response {
  database.write(request, boss, (state, tx) => {
    name = error.found(state.machines.get(id)).name
    revision.apply(edit state, tx.now, :machine_retired(name), draft => draft.machines.remove(id))
    http.empty(204)
  })
}
