// Who may see and change a farm: its farmer, and the boss. Handlers look inside a farm's rows only
// through these functions.
import error
import server/http
import server/private_rows { Private }
import server/rate
import server/saved_state { Tx }
import ./forecast { Forecast }
import ./state { boss_role, Farm, State }

// Who is asking. The fields are private, so that handlers can't test a role themselves.
pub check Viewer { id: Text, is_boss: Bool }

pub fn viewer_for(by: http.MaybeStaff<Text>) -> Viewer {
  claim result.id == by.caller.id and result.is_boss == (by.staff is not none)

  Viewer { id: by.caller.id, is_boss: by.staff is not none }
}

pub fn viewer_for_boss(boss: http.Staff<Text>) -> Viewer { Viewer { id: boss.id, is_boss: true } }

// Who a change is for, which a handler can't set.
pub fn writer_for(tx: Tx) -> Viewer {
  claim result.id == tx.user_id and result.is_boss == (tx.role >= boss_role)

  Viewer { id: tx.user_id, is_boss: tx.role >= boss_role }
}

const booking_changes = rate.Rate { name: "booking_changes", n: 600, per: 1h }

// Each change to a booking revises the whole schedule, so a farmer may make only so many.
pub fn limit_changes(by: http.MaybeStaff<Text>) {
  if by.staff is none { rate.enforce(booking_changes, by.caller.id) }
}

// Returns none if the viewer may not see this row.
pub fn Viewer.open<T: Copy + Owned>(self, stored: Private<T>) -> T? {
  claim (result is not none) == (@is_boss or stored.owner == @id)

  stored.read(private_rows.read_as(if @is_boss { stored.owner } else { @id }))
}

pub fn Viewer.farm_ids(self, state: State) -> List<Text> {
  if @is_boss {
    state.farms.all().keys()
  } else {
    state.farms.all_with_key(it => it.owner, @id).keys()
  }
}

// Someone else's farm gets 404, as if it didn't exist.
pub fn Viewer.farm(self, state: State, id: Str) -> Farm {
  error.found(@open(error.found(state.farms.get(id))))
}

// Once the crew has started, a farm's record is the crew's too.
pub fn Viewer.may_cancel(self, farm: Farm) -> Bool { @is_boss or farm.cuts().is_empty() }

pub fn Viewer.forecast(self, state: State, farm_id: Str) -> Forecast {
  error.found(@open(error.found(state.forecasts.get(farm_id))))
}
