// Revises every farm's forecast, in the same change as whatever made that necessary.
import error
import zone
import server/http
import server/jobs
import server/private_rows { Private }
import server/rules
import server/saved_state { Tx }
import ./calendar { Day }
import ./cause { Slip, Trigger }
import ./crop { Outlook }
import ./delay { Delay, FieldDelay }
import ./forecast { Booking, Forecast, Prediction }
import ./forecast_rules
import ./promise { Window }
import ./record_rules { change_to, inside }
import ./state { database, State }

// Every edit to the weather, a machine or a farm goes through here.
pub fn apply(
  edit state: State,
  now: Moment,
  trigger: Trigger,
  change: fn(edit State) fails error.Error,
) {
  claim if succeeds { record_rules.is_up_to_date(state) }

  // The daily revision may be late, and this change mustn't be blamed for what the calendar did.
  catch_up(edit state, now)
  change(edit state)
  revise(edit state, now, trigger)
}

pub fn catch_up(edit state: State, now: Moment) {
  claim if record_rules.is_up_to_date(old state) { record_rules.is_up_to_date(state) }
  claim state.revised_on == (old state).today(now)

  if state.revised_on != state.today(now) { revise(edit state, now, :new_day) }
}

fn revise_for_today(edit state: State, edit tx: Tx) { catch_up(edit state, tx.now) }

// Windows narrow and unfinished work moves on each day, even if nobody enters anything.
pub fn revise_daily(edit router: http.Router<Text>) {
  router.background(() => {
    jobs.daily(
      database,
      "revise",
      zone.Zone.new_utc(),
      revise_for_today,
      hour: calendar.change_hour_utc,
    )
  })
}

// Makes the daily revision ahead of its time, after which `catch_up` has nothing to do.
pub fn begin_day(edit state: State, now: Moment, day: Day) {
  state.revised_on = day
  revise(edit state, now, :new_day)
}

// Saves a new server's first day, so that even that one stays begun if the clock is set back.
pub fn begin_first_day() {
  if database.state().revised_on is none { database.change(rules.no_caller(), revise_for_today) }
}

// Nothing that a farmer or the boss entered is different.
spec fn have_same_entries(a: State, b: State) -> Bool {
  identical(a.stations, b.stations)
    and identical(a.readings, b.readings)
    and identical(a.machines, b.machines)
    and identical(a.farms, b.farms)
}

// Opens a row as its owner. main.stet lets only `revise` do this.
fn open<T>(stored: Private<T>) -> read T {
  stored.read(private_rows.read_as(stored.owner)) else panic("its owner can read a row")
}

// Every farm, in the order of booking.
fn bookings_in(state: State) -> List<Booking> {
  claim forecast.farms_of(result) == record_rules.farms_in(state.farms.entries())
  claim forecast.ids_of(result) == record_rules.ids_in(state.farms.entries())
  claim every at, (_, stored) in state.farms.entries() { result[at].owner == stored.owner }

  state.farms.all().to_list().map(((id, stored)) => {
    promised = if state.forecasts.get(id) is some(row) { open(row).window } else { none }
    Booking { id, owner: stored.owner, farm: open(stored), promised }
  })
}

data Revision { number: Int, at: Moment, today: Day, trigger: Trigger }

// The schedule depends on every farm, so this reads them all, whoever the change is for. It returns
// nothing, so that a route can't use it to show one.
pub fn revise(edit state: State, now: Moment, trigger: Trigger) {
  claim record_rules.is_up_to_date(state) and state.revised_on == (old state).today(now)
  claim state.revisions == old state.revisions + 1
  claim have_same_entries(state, old state)

  // A slip's reason is judged by the outlooks for that farm's own fields.
  claim every (id, stored) in state.farms.entries() {
    any outlooks: List<Outlook> {
      forecast_rules.are_outlooks_for(
        outlooks,
        forecast_rules.climate_in(state),
        inside(stored),
        (old state).today(now),
      )
        and record_rules.keeps_promise(
          change_to(id, old state, state),
          stored.owner,
          outlooks,
          now,
          (old state).today(now),
          trigger,
        )
    }
  }

  state.revisions += 1
  revision = Revision { number: state.revisions, at: now, today: state.today(now), trigger }
  state.revised_on = revision.today
  spec rows = state.farms.entries()
  bookings = bookings_in(state)
  predictions = forecast.for_farms(state, bookings, revision.today)
  var held_up = List<FieldDelay>()
  for at, booking in bookings {
    invariant every i in 0..at {
      is_saved(predictions[i], state.forecasts.row(rows[i].0), rows[i].1.owner, revision.today)
    }

    invariant every i in 0..at {
      record_rules.keeps_promise(
        change_to(rows[i].0, old state, state),
        rows[i].1.owner,
        predictions[i].outlooks,
        now,
        revision.today,
        trigger,
      )
    }

    invariant every i in at..rows.size {
      identical(state.forecasts.row(rows[i].0), (old state).forecasts.row(rows[i].0))
        and identical(
          state.slips.row((rows[i].0, revision.number)),
          (old state).slips.row((rows[i].0, revision.number)),
        )
    }

    held_up.append(save(edit state, booking.id, booking.owner, predictions[at], revision))
  }

  if not held_up.is_empty() {
    state.delays.insert(revision.number, Delay { at: now, trigger, fields: held_up })
  }

  prove record_rules.plans_for(rows, state.forecasts.contents()) == predictions.map(it => it.fields)
  prove every (id, stored) in rows {
    record_rules.is_forecast_for(
      state.forecasts.row(id),
      stored,
      forecast_rules.climate_in(state),
      revision.today,
    )
  }
}

spec fn is_saved(prediction: Prediction, row: Private<Forecast>?, owner: Text, today: Day) -> Bool {
  row is some(stored)
    and stored.owner == owner
    and inside(stored).fields == prediction.fields
    and inside(stored).arrival == prediction.arrival
    and record_rules.is_window_for(inside(stored).window, prediction.arrival, today)
}

// Saves one farm's new forecast and any slip, and returns the fields that were held up.
fn save(
  edit state: State,
  id: Text,
  owner: Text,
  prediction: Prediction,
  revision: Revision,
) -> List<FieldDelay> {
  claim is_saved(prediction, state.forecasts.row(id), owner, revision.today)
  claim if state.revisions == revision.number {
    record_rules.keeps_promise(
      change_to(id, old state, state),
      owner,
      prediction.outlooks,
      revision.at,
      revision.today,
      revision.trigger,
    )
  }

  claim state.slips.differs_only_at(old state.slips, (id, revision.number))
  claim state.forecasts.differs_only_at(old state.forecasts, id)
  claim identical(state, State { ..old state, forecasts: state.forecasts, slips: state.slips })

  saved = state.forecasts.get(id)
  previous = saved.map(row => copy open(row))
  (latest, slip) = revise_farm(previous?.window, prediction, revision)
  if slip is some(record) {
    state.slips.insert((id, revision.number), Private(owner, record))
  }

  held_up = if previous is some(before) {
    delay.between(id, before.fields, latest.fields)
  } else {
    []
  }

  if previous != latest or saved?.owner != owner { state.forecasts.put(id, Private(owner, latest)) }
  held_up
}

// Returns the farm's new forecast, and what to add to its record.
fn revise_farm(promised: Window?, prediction: Prediction, revision: Revision) -> (Forecast, Slip?) {
  // There's a slip just when the arrival is outside the promised window, and it says what set that
  // off.
  claim (result.1 is not none)
    == (promised is some(window)
      and not (result.0.arrival is some(arrival) and window.first <= arrival.day <= window.last))
  claim if result.1 is some(slip) {
    slip.promised == promised and slip.trigger == revision.trigger
  }

  // The slip says when that was, where the arrival went, and what stands in the way.
  claim if result.1 is some(slip) {
    slip.at == revision.at
      and slip.arrival == prediction.arrival?.day
      and promise.explains(
        slip.reason, slip.promised, prediction.arrival, prediction.outlooks, revision.today,
      )
  }

  // The farmer is told the predicted arrival, and always has a window that holds it.
  claim result.0.arrival == prediction.arrival
  claim result.0.fields == prediction.fields
  claim record_rules.is_window_for(result.0.window, prediction.arrival, revision.today)

  // With no slip, the farmer is never told to expect the crew on a day that had been ruled out.
  claim if result.1 is none and promised is some(before) {
    result.0.window is some(window) and before.first <= window.first and window.last <= before.last
  }

  Prediction { fields, outlooks, arrival } = prediction
  latest = Forecast {
    fields,
    arrival,
    window: promise.next_window(promised, arrival, revision.today),
  }

  broken = promised else return (latest, none)
  if not promise.is_broken(broken, arrival) { return (latest, none) }

  reason = promise.reason_for(broken, arrival, outlooks, revision.today)
  (
    latest,
    Slip {
      at: revision.at,
      promised: broken,
      arrival: arrival?.day,
      trigger: revision.trigger,
      reason,
    },
  )
}
