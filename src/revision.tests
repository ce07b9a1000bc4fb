import ./field { Field, Planting }
import ./roads { Place }
import ./state { Farm, Machine, Station }

const here = Place { latitude: 37, longitude: -98 }

fn tx_on(day: Day) -> Tx {
  saved_state.fake_tx("boss", calendar.date_of(day).start_of_day() + 12h)
}

// One machine, and a farm with one field that's ripe on day 66.
fn small_season() -> State {
  var state = State {}
  state.stations.put("pratt", Station { name: "Pratt", normals: List.filled(12, 82) })
  state.machines.put("red", Machine {
    name: "Red",
    acres_per_hour: 10,
    road_mph: 10,
    place: here,
    available_from: 0,
  })

  planting = Planting { sown: 0, wheat: :spring, maturity: none, soil: :loam, bushels_per_acre: 40 }
  fields: List<Field> = [Field("north", "North", planting, 100)]
  state.farms.put("home", Private("ann", Farm {
    name: "Home",
    station: "pratt",
    place: here,
    fields,
  }))

  state
}

test "a change that comes before the daily revision isn't blamed for the lost days" {
  var state = small_season(), early = tx_on(66), late = tx_on(70)
  catch_up(edit state, edit early)
  apply(edit state, edit late, :booking("other"), _ => {})
  [slip] = state.slips.all().values() else panic("there's one slip")
  expect slip.read(private_rows.read_as("ann"))?.trigger == Trigger.new_day
}
