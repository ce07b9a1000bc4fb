// Revises every farm's forecast, in the same change as whatever made that necessary.
import error
import zone
import server/http
import server/jobs
import server/private_rows { Private }
import server/saved_state { Tx }
import ./calendar { Day }
import ./cause { Slip, Trigger }
import ./delay { Delay, FieldDelay }
import ./forecast { Forecast, Prediction }
import ./promise { Window }
import ./state { database, State }

// Every edit to the weather, a machine or a farm goes through here.
pub fn apply(
  edit state: State,
  edit tx: Tx,
  trigger: Trigger,
  change: fn(edit State) fails error.Error,
) {
  // The daily revision may be late, and this change mustn't be blamed for what the calendar did.
  catch_up(edit state, edit tx)
  change(edit state)
  revise(edit state, tx.now, trigger)
}

fn catch_up(edit state: State, edit tx: Tx) {
  if state.revised_on != calendar.day_at(tx.now) { revise(edit state, tx.now, :new_day) }
}

// Windows narrow and unfinished work moves on each day, even if nobody enters anything.
pub fn revise_daily(edit router: http.Router<Text>) {
  router.background(() => {
    jobs.daily(database, "revise", zone.Zone.new_utc(), catch_up, hour: calendar.first_hour_utc)
  })
}

data Revision { number: Int, at: Moment, today: Day, trigger: Trigger }

// The schedule depends on every farm, so this reads them all, whoever the change is for. It returns
// nothing, so that a route can't use it to show one.
pub fn revise(edit state: State, now: Moment, trigger: Trigger) {
  state.revisions += 1
  revision = Revision { number: state.revisions, at: now, today: calendar.day_at(now), trigger }
  state.revised_on = revision.today
  rows = state.farms.all().to_list()
  farms = rows.map(((_, stored)) => {
    copy (stored.read(private_rows.read_as(stored.owner)) else panic("its owner can read a row"))
  })

  var held_up = List<FieldDelay>()
  for at, prediction in forecast.for_farms(state, farms, revision.today) {
    (id, stored) = rows[at]
    previous = state.forecasts.get(id).map(row => {
      copy (row.read(private_rows.read_as(row.owner)) else panic("its owner can read a row"))
    })

    (latest, slip) = revise_farm(previous?.window, prediction, revision)
    if slip is some(record) {
      state.slips.insert((id, revision.number), Private(stored.owner, record))
    }

    if previous is some(before) {
      held_up.append(delay.between(id, before.fields, latest.fields))
    }

    if previous != latest { state.forecasts.put(id, Private(stored.owner, latest)) }
  }

  if not held_up.is_empty() {
    state.delays.insert(revision.number, Delay { at: now, trigger, fields: held_up })
  }
}

// Returns the farm's new forecast, and what to add to its record.
fn revise_farm(promised: Window?, prediction: Prediction, revision: Revision) -> (Forecast, Slip?) {
  // There's a slip just when the arrival is outside the promised window, and it says what set that
  // off.
  claim (result.1 is not none)
    == (promised is some(window)
      and not (result.0.arrival is some(arrival) and window.first <= arrival.day <= window.last))
  claim if result.1 is some(slip) {
    slip.promised == promised and slip.trigger == revision.trigger
  }

  // The slip says when that was, where the arrival went, and what stands in the way.
  claim if result.1 is some(slip) {
    slip.at == revision.at
      and slip.arrival == prediction.arrival?.day
      and promise.explains(
        slip.reason, slip.promised, prediction.arrival, prediction.outlooks, revision.today,
      )
  }

  // The farmer is told the predicted arrival, and always has a window that holds it.
  claim result.0.arrival == prediction.arrival
  claim if prediction.arrival is some(arrival) {
    result.0.window is some(window) and window.first <= arrival.day <= window.last
  }

  // With no slip, the farmer is never told to expect the crew on a day that had been ruled out.
  claim if result.1 is none and promised is some(before) {
    result.0.window is some(window) and before.first <= window.first and window.last <= before.last
  }

  Prediction { fields, outlooks, arrival } = prediction
  latest = Forecast {
    fields,
    arrival,
    window: promise.next_window(promised, arrival, revision.today),
  }

  broken = promised else return (latest, none)
  if not promise.is_broken(broken, arrival) { return (latest, none) }

  reason = promise.reason_for(broken, arrival, outlooks, revision.today)
  (
    latest,
    Slip {
      at: revision.at,
      promised: broken,
      arrival: arrival?.day,
      trigger: revision.trigger,
      reason,
    },
  )
}
