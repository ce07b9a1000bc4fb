// The boss's routes for the crew's machines.
import error
import format
import json { Json }
import time
import server/http { Created, Reply, Request, Response, Staff }
import server/verbs { Verbs }
import ./calendar { Day }
import ./revision
import ./roads { Place }
import ./schedule { AcresPerHour, Mph }
import ./state { database, Machine, Name }

pub fn add_routes(edit router: http.Router<Text>) {
  router.read("GET /machines", list)
  router.write("POST /machines", create)
  router.write("PATCH /machines/:id", update)
  router.write("DELETE /machines/:id", retire)
}

data MachineForm is Json {
  name: Name,
  acres_per_hour: AcresPerHour,
  road_mph: Mph,
  place: Place,
  available_from: time.Date?,
}

fn MachineForm.of(machine: Machine) -> MachineForm {
  Machine { name, acres_per_hour, road_mph, place, available_from } = machine
  MachineForm {
    name,
    acres_per_hour,
    road_mph,
    place,
    available_from: calendar.date_of(available_from),
  }
}

fn MachineForm.machine(self, today: Day) -> Machine {
  available_from = @available_from.map(date => date.day_number()) else today
  error.check(available_from <= today + 366, "available_from can be at most a year ahead")
  Machine {
    name: @name,
    acres_per_hour: @acres_per_hour,
    road_mph: @road_mph,
    place: @place,
    available_from,
  }
}

data MachineView is Json { id: Text, details: format.Flat<MachineForm> }
data MachineList is Json { machines: List<MachineView> }

fn view(id: Str, machine: Machine) -> MachineView {
  MachineView { id, details: format.Flat(MachineForm.of(machine)) }
}

fn list(_: Staff<Text>, request: Request) -> MachineList {
  database.read(request, state => {
    MachineList {
      machines: state.machines.all().to_list().map(((id, machine)) => view(id, machine)),
    }
  })
}

fn create(boss: Staff<Text>, request: Request, form: MachineForm) -> Response {
  database.write(request, boss, (state, tx) => {
    id = tx.new_id()
    machine = form.machine(calendar.day_at(tx.now))
    revision.apply(edit state, edit tx, :machine_added(machine.name), draft => {
      draft.machines.insert(id, machine)
    })

    Created(view(id, machine)).respond()
  })
}

// This is how the boss reports a road move or a breakdown.
fn update(
  boss: Staff<Text>,
  request: Request,
  id: Str,
  patch: http.Patch<MachineForm>,
) -> Response {
  database.write(request, boss, (state, tx) => {
    today = calendar.day_at(tx.now)
    before = error.found(state.machines.get(id))
    var machine = patch.applied_to(MachineForm.of(before)).machine(today)

    // A new place is today's news, so it isn't dated from the machine's last stop.
    if machine.place != before.place { machine.available_from = max(machine.available_from, today) }
    revision.apply(edit state, edit tx, :machine_changed(machine.name), draft => {
      draft.machines.put(id, machine)
    })

    http.json_of(200, view(id, machine))
  })
}

fn retire(boss: Staff<Text>, request: Request, id: Str) -> Response {
  database.write(request, boss, (state, tx) => {
    name = error.found(state.machines.get(id)).name
    revision.apply(edit state, edit tx, :machine_retired(name), draft => draft.machines.remove(id))
    http.empty(204)
  })
}
