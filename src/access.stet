// Who may see and change a farm: its farmer, who needs approval to change it, and the boss.
// Handlers look inside a farm's rows only through these functions.
import error
import server/http
import server/marks
import server/private_rows { Private }
import server/rate
import server/saved_state { Tx }
import server/verbs
import ./forecast { Forecast }
import ./state { boss_role, database, Farm, State }

// Who is asking. The fields are private, so that handlers can't test a role themselves.
pub check Viewer { id: Text, is_boss: Bool }

pub fn viewer_for(by: http.MaybeStaff<Text>) -> Viewer {
  claim result.id == by.caller.id and result.is_boss == (by.staff is not none)

  Viewer { id: by.caller.id, is_boss: by.staff is not none }
}

pub fn viewer_for_boss(boss: http.Staff<Text>) -> Viewer { Viewer { id: boss.id, is_boss: true } }

// Who a change is for, which a handler can't set.
pub fn writer_for(tx: Tx) -> Viewer {
  claim result.id == tx.user_id and result.is_boss == (tx.role >= boss_role)

  Viewer { id: tx.user_id, is_boss: tx.role >= boss_role }
}

fn not_approved() -> error.Error {
  error.forbidden("the boss hasn't approved this account", code: "not_approved")
}

// The caller of a route that changes a booking. Others are refused whatever their request says.
pub check Booker { by: http.MaybeStaff<Text> }

pub Booker is verbs.Caller<Text> {
  checks = ["approved"]
  fn admit(take by: http.MaybeStaff<Text>, _given: (), edit _tx: verbs.NoDatabase) -> Booker {
    if by.staff is none and not database.state().is_approved(by.caller.id) { fail not_approved() }
    Booker { by }
  }
}

const booking_changes = rate.Rate { name: "booking_changes", n: 600, per: 1h }

// What `database.write` takes, but it's also given who the change is for.
pub type BookingEdit =
  pure fn(edit State, edit Tx, Viewer) -> http.Response fails error.Error allowing marks.InTx

// Makes a change to a booking. It's all that a Booker can do, so no handler can skip these checks.
pub fn Booker.write(self, request: http.Request, change: BookingEdit) -> http.Response {
  // Each change revises the whole schedule, so a farmer may make only so many.
  if @by.staff is none { rate.enforce(booking_changes, @by.caller.id) }
  database.write(request, @by.caller, (state, tx) => {
    // Approval may have been withdrawn since the request was admitted.
    viewer = writer_for(tx)
    if not viewer.is_boss and not state.is_approved(viewer.id) { fail not_approved() }
    change(edit state, edit tx, viewer)
  })
}

// Returns none if the viewer may not see this row.
pub fn Viewer.open<T: Copy + Owned>(self, stored: Private<T>) -> T? {
  claim (result is not none) == (@is_boss or stored.owner == @id)

  stored.read(private_rows.read_as(if @is_boss { stored.owner } else { @id }))
}

pub fn Viewer.farm_ids(self, state: State) -> List<Text> {
  if @is_boss {
    state.farms.all().keys()
  } else {
    state.farms.all_with_key(it => it.owner, @id).keys()
  }
}

// Someone else's farm gets 404, as if it didn't exist.
pub fn Viewer.farm(self, state: State, id: Str) -> Farm {
  error.found(@open(error.found(state.farms.get(id))))
}

// Once the crew has started, a farm's record is the crew's too.
pub fn Viewer.may_cancel(self, farm: Farm) -> Bool { @is_boss or farm.cuts().is_empty() }

pub fn Viewer.forecast(self, state: State, farm_id: Str) -> Forecast {
  error.found(@open(error.found(state.forecasts.get(farm_id))))
}

// Edits a farm, if the viewer may.
pub fn change_farm(
  edit state: State,
  viewer: Viewer,
  id: Str,
  change: fn(edit Farm) fails error.Error,
) {
  stored = error.found(state.farms.get(id))
  var farm = error.found(viewer.open(stored))
  change(edit farm)
  state.farms.put(id, Private(stored.owner, farm))
}
