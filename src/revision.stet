// Revises every farm's forecast, in the same change as whatever made that necessary.
import error
import server/private_rows { Private }
import server/saved_state { Tx }
import ./calendar
import ./forecast
import ./state { State }

// Every edit to the weather, a machine or a farm goes through here.
pub fn apply(edit state: State, edit tx: Tx, change: fn(edit State) fails error.Error) {
  change(edit state)
  revise(edit state, edit tx)
}

// The schedule depends on every farm, so this reads them all, whoever the change is for. It returns
// nothing, so that a route can't use it to show one.
pub fn revise(edit state: State, edit tx: Tx) {
  today = calendar.day_at(tx.now)
  rows = state.farms.all().to_list()
  farms = rows.map(((_, stored)) => {
    copy (stored.read(private_rows.read_as(stored.owner)) else panic("its owner can read a row"))
  })

  for at, latest in forecast.for_farms(state, farms, today) {
    (id, stored) = rows[at]
    revised = Private(stored.owner, latest)
    if state.forecasts.get(id) != revised { state.forecasts.put(id, revised) }
  }

  state.revisions += 1
}
