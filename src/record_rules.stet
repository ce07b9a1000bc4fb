// What has to be true of the saved forecasts and slips. Only claims use this module.
import server/private_rows { Private }
import ./cause { Slip, Trigger }
import ./crop { Outlook }
import ./forecast { FieldForecast, Forecast }
import ./forecast_rules { Climate }
import ./promise { Arrival, Window }
import ./state { Farm, Machine, State }

pub spec fn inside<T: Copy + Owned>(stored: Private<T>) -> T {
  stored.read(private_rows.read_as(stored.owner)) else never
}

// There's a window just when there's an arrival. It holds that day, and reaches no further from it
// than README.md says.
pub spec fn is_window_for(told: Window?, arrival: Arrival?, today: Int) -> Bool {
  expected = arrival else return told is none
  reach = promise.reach(expected, today)
  told is some(window)
    and expected.day - reach <= window.first <= expected.day <= window.last <= expected.day + reach
}

// The farm's forecast is its farmer's, and is right for what has been entered, as of `today`.
pub spec fn is_forecast_for(
  saved: Private<Forecast>?,
  stored: Private<Farm>,
  climate: Climate,
  today: Int,
) -> Bool {
  row = saved else return false
  (farm, told) = (inside(stored), inside(row))
  row.owner == stored.owner
    and forecast_rules.suit_fields(told.fields, climate, farm, today)
    and forecast_rules.is_arrival_at(told.arrival, farm, told.fields)
    and is_window_for(told.window, told.arrival, today)
}

pub spec fn farms_in(rows: [(Text, Private<Farm>)]) -> [Farm] {
  rows.map(((_, stored)) => inside(stored))
}

pub spec fn ids_in(rows: [(Text, Private<Farm>)]) -> [Text] { rows.map(((id, _)) => id) }

pub spec fn plans_for(
  rows: [(Text, Private<Farm>)],
  forecasts: SpecMap<Text, Private<Forecast>>,
) -> [List<FieldForecast>] {
  rows.map(((id, _)) => if forecasts.get(id) is some(row) { inside(row).fields } else { [] })
}

// This takes the tables' contents, since a proof knows that the store keeps those as they are.
pub spec fn agree(
  forecasts: SpecMap<Text, Private<Forecast>>,
  farms: [(Text, Private<Farm>)],
  machines: [(Text, Machine)],
  climate: Climate,
  today: Int,
) -> Bool {
  opaque

  (every (id, stored) in farms { is_forecast_for(forecasts.get(id), stored, climate, today) })
    and forecast_rules.can_be_driven(plans_for(farms, forecasts), farms_in(farms), machines, today)
    and forecast_rules.keep_to_runs(plans_for(farms, forecasts), ids_in(farms), machines)
}

// Rules 1, 2, 5 and 9, and the second half of rule 4, as of the day of the last revision.
pub spec fn is_up_to_date(state: State) -> Bool {
  today = state.revised_on else return state.farms.entries().size == 0
  agree(
    state.forecasts.contents(),
    state.farms.entries(),
    state.machines.entries(),
    forecast_rules.climate_in(state),
    today,
  )
}

pub proof fn a_new_server_is_up_to_date() { claim is_up_to_date(State {}) }

// What one revision did to one farm. `slip` is the row under that revision's number.
pub spec data Change {
  before: Private<Forecast>?,
  after: Private<Forecast>?,
  had_slip: Bool,
  slip: Private<Slip>?,
}

pub spec fn change_to(id: Text, before: State, after: State) -> Change {
  Change {
    before: before.forecasts.row(id),
    after: after.forecasts.row(id),
    had_slip: before.slips.row((id, after.revisions)) is not none,
    slip: after.slips.row((id, after.revisions)),
  }
}

// Rules 3 and 4. If the arrival has left the promised window, the farmer has a slip that says when,
// what set it off and what stands in the way. Otherwise no slip is added, and the window only
// narrows.
pub spec fn keeps_promise(
  change: Change,
  owner: Text,
  outlooks: [Outlook],
  now: Moment,
  today: Int,
  trigger: Trigger,
) -> Bool {
  row = change.after else return false
  told = inside(row)
  adds_no_slip = (change.slip is not none) == change.had_slip
  old_row = change.before else return adds_no_slip
  promised = inside(old_row).window else return adds_no_slip
  if told.arrival is some(arrival) and promised.first <= arrival.day <= promised.last {
    return adds_no_slip
      and told.window is some(window)
      and promised.first <= window.first
      and window.last <= promised.last
  }

  saved = change.slip else return false
  slip = inside(saved)
  saved.owner == owner
    and slip.at == now
    and slip.promised == promised
    and slip.arrival == told.arrival?.day
    and slip.trigger == trigger
    and promise.explains(slip.reason, promised, told.arrival, outlooks, today)
}
