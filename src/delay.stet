// What each revision cost the fields that it held up.
import ./calendar { Day }
import ./cause { Trigger }
import ./forecast { FieldForecast }
import ./loss { Bushels }

// `done_on` is none if the field can no longer be finished. `added_loss` is below zero if the crop
// is cut later and yet stands ripe for less time, as after a cold spell.
pub data FieldDelay {
  farm_id: Text,
  field_id: Text,
  was_done_on: Day?,
  done_on: Day?,
  added_loss: Bushels,
}

pub data Delay { at: Moment, trigger: Trigger, fields: List<FieldDelay> }

// A field is held up if it's finished later than it was to be, or loses more.
fn is_held_up(before: FieldForecast, after: FieldForecast) -> Bool {
  // A field that's given another size or yield loses another amount, but that's no delay.
  if after.whole_crop != before.whole_crop { return false }

  is_later = before.done_on is some(was) and not (after.done_on is some(day) and day <= was)
  is_later or after.loss > before.loss
}

// Compares two forecasts for one farm's fields.
pub fn between(farm_id: Str, before: [FieldForecast], after: [FieldForecast]) -> List<FieldDelay> {
  after.filter_map(latest => {
    previous = try before.first_where(field => field.id == latest.id)
    if not is_held_up(previous, latest) { return none }

    FieldDelay {
      farm_id,
      field_id: latest.id,
      was_done_on: previous.done_on,
      done_on: latest.done_on,
      added_loss: latest.loss - previous.loss,
    }
  })
}
