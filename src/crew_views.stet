// What the boss's views of the whole crew have in common.
import ./access { Viewer }
import ./forecast { FieldForecast }
import ./state { State }

pub data Named { id: Text, name: Text }

// Calls `visit` with each field's farm, the field and its forecast, in the order of booking.
pub fn for_each_field(state: State, viewer: Viewer, visit: fn(Named, take Named, FieldForecast)) {
  for id in viewer.farm_ids(state) {
    booked = viewer.farm(state, id)
    farm = Named { id, name: booked.name }
    for at, expected in viewer.forecast(state, id).fields {
      visit(farm, Named { id: expected.id, name: booked.fields[at].name }, expected)
    }
  }
}
