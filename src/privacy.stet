// Proves that a farmer's requests for a record reveal nothing of other farmers' rows. Nothing calls
// this code.
import error
import server/http
import server/members { Members }
import server/private_rows { Private }
import ./access
import ./farm_views { FarmView }
import ./forecast { Forecast }
import ./state { Farm, State }

type Outcome = shown(FarmView) | refused(error.Error)

fn ask_for(
  state: State,
  accounts: Members,
  by: http.MaybeStaff<Text>,
  id: Str,
  slips_from: Str,
) -> Outcome {
  view = farm_views.farm_view(
    state,
    accounts,
    access.viewer_for(by),
    id,
    slips_from,
  ) catch refusal {
    return :refused(refusal)
  }

  :shown(view)
}

// Adding, changing or removing another farmer's farm and forecast makes no difference to the record
// or the refusal that a farmer gets, whichever id they ask for.
pub fn other_farms_change_no_record(
  edit state: State,
  accounts: Members,
  by: http.MaybeStaff<Text>,
  asked_id: Str,
  slips_from: Str,
  other_id: Text,
  other: (Private<Farm>, Private<Forecast>)?,
) -> ProofOnly<Bool> fails nothing {
  claim result

  if by.staff is not none or state.farms.get(other_id)?.owner == by.caller.id {
    return proof_only(true)
  }

  if other is some((farm, _)) and farm.owner == by.caller.id { return proof_only(true) }

  before = ask_for(state, accounts, by, asked_id, slips_from)
  if other is some((farm, expected)) {
    state.farms.put(other_id, farm)
    state.forecasts.put(other_id, expected)
  } else {
    state.farms.remove(other_id)
    state.forecasts.remove(other_id)
  }

  after = ask_for(state, accounts, by, asked_id, slips_from)
  proof_only(identical(before, after))
}
