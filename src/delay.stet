// What each revision cost the fields that it held up.
import ./calendar { Day }
import ./cause { Trigger }
import ./forecast { FieldForecast }
import ./loss { Bushels }

// `done_on` is none if the field can no longer be finished. `added_loss` is below zero if the crop
// is cut later and yet stands ripe for less time, as after a cold spell.
pub data FieldDelay {
  farm_id: Text,
  field_id: Text,
  was_done_on: Day?,
  done_on: Day?,
  added_loss: Bushels,
}

pub data Delay { at: Moment, trigger: Trigger, fields: List<FieldDelay> }

// A field is held up if it's finished later than it was to be, or loses more.
fn is_held_up(before: FieldForecast, after: FieldForecast) -> Bool {
  // A field that's given another size or yield loses another amount, but that's no delay.
  if after.whole_crop != before.whole_crop { return false }

  is_later = before.done_on is some(was) and not (after.done_on is some(day) and day <= was)
  is_later or after.loss > before.loss
}

spec fn forecast_for(id: Text, fields: [FieldForecast]) -> FieldForecast? {
  fields.first_where(field => field.id == id)
}

// NOTES.md's definition of a delay.
spec fn was_delayed(latest: FieldForecast, before: [FieldForecast]) -> Bool {
  previous = forecast_for(latest.id, before) else return false
  is_later = match (previous.done_on, latest.done_on) {
    (some(was), some(day)) => was < day
    (some(_), none) => true
    (none, _) => false
  }

  previous.whole_crop == latest.whole_crop and (is_later or previous.loss < latest.loss)
}

// Compares two forecasts for one farm's fields.
pub fn between(farm_id: Str, before: [FieldForecast], after: [FieldForecast]) -> List<FieldDelay> {
  // Each field that was delayed is listed once, with the loss that was added, and no other is.
  spec delayed = after.filter(latest => was_delayed(latest, before))
  claim result.size == delayed.size and every at, latest in delayed {
    forecast_for(latest.id, before) is some(previous)
      and result[at].farm_id == farm_id
      and result[at].field_id == latest.id
      and result[at].was_done_on == previous.done_on
      and result[at].done_on == latest.done_on
      and result[at].added_loss.units == latest.loss.units - previous.loss.units
  }

  after.filter_map(latest => {
    previous = try before.first_where(field => field.id == latest.id)
    if not is_held_up(previous, latest) { return none }

    FieldDelay {
      farm_id,
      field_id: latest.id,
      was_done_on: previous.done_on,
      done_on: latest.done_on,
      added_loss: latest.loss - previous.loss,
    }
  })
}
