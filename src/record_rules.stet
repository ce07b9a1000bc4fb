// What has to be true of the saved forecasts and slips. Only claims use this module.
import server/private_rows { Private }
import ./cause { Slip, Trigger }
import ./crop { Outlook }
import ./forecast { FieldForecast, Forecast }
import ./forecast_rules { Climate }
import ./promise { Arrival, Window }
import ./state { Farm, Machine, State }

pub spec fn inside<T: Copy + Owned>(stored: Private<T>) -> T {
  stored.read(private_rows.read_as(stored.owner)) else never
}

// There's a window just when there's an arrival. It holds that day, and reaches no further from it
// than README.md says.
pub spec fn is_window_for(told: Window?, arrival: Arrival?, today: Int) -> Bool {
  expected = arrival else return told is none
  reach = promise.reach(expected, today)
  told is some(window)
    and expected.day - reach <= window.first <= expected.day <= window.last <= expected.day + reach
}

// The farm's forecast is its farmer's, and is right for what has been entered, as of `today`.
pub spec fn is_forecast_for(
  saved: Private<Forecast>?,
  stored: Private<Farm>,
  climate: Climate,
  today: Int,
) -> Bool {
  row = saved else return false
  (farm, told) = (inside(stored), inside(row))
  row.owner == stored.owner
    and forecast_rules.suit_fields(told.fields, climate, farm, today)
    and forecast_rules.is_arrival_at(told.arrival, farm, told.fields)
    and is_window_for(told.window, told.arrival, today)
}

pub spec fn farms_in(rows: [(Text, Private<Farm>)]) -> [Farm] {
  rows.map(((_, stored)) => inside(stored))
}

pub spec fn plans_for(
  rows: [(Text, Private<Farm>)],
  forecasts: SpecMap<Text, Private<Forecast>>,
) -> [List<FieldForecast>] {
  rows.map(((id, _)) => if forecasts.get(id) is some(row) { inside(row).fields } else { [] })
}

// This takes the tables' contents, since a proof knows that the store keeps those as they are.
pub spec fn agree(
  forecasts: SpecMap<Text, Private<Forecast>>,
  farms: [(Text, Private<Farm>)],
  machines: [(Text, Machine)],
  climate: Climate,
  today: Int,
) -> Bool {
  opaque

  (every (id, stored) in farms { is_forecast_for(forecasts.get(id), stored, climate, today) })
    and forecast_rules.can_be_driven(plans_for(farms, forecasts), farms_in(farms), machines, today)
}

// Rules 1, 2 and 5, and the second half of rule 4, as of the day of the last revision.
pub spec fn is_up_to_date(state: State) -> Bool {
  today = state.revised_on else return state.farms.entries().size == 0
  agree(
    state.forecasts.contents(),
    state.farms.entries(),
    state.machines.entries(),
    forecast_rules.climate_in(state),
    today,
  )
}

pub proof fn a_new_server_is_up_to_date() { claim is_up_to_date(State {}) }
