// The boss's view of what waiting costs.
import json { Json }
import time
import server/http { Request, Staff }
import server/verbs { Verbs }
import ./access { Viewer }
import ./calendar { date_of }
import ./crew_views { Named }
import ./delay { Delay }
import ./loss { Bushels }
import ./state { database, State }

pub fn add_routes(edit router: http.Router<Text>) {
  router.read("GET /losses", show_losses)
  router.read("GET /delays", list_delays)
}

data FieldLoss {
  farm: Named,
  field: Named,
  ripe_on: time.Date?,
  done_on: time.Date?,
  crop_bushels: Bushels,
  lost_bushels: Bushels,
}

FieldLoss is Json { writes_null = true }

data Losses is Json { lost_bushels: Bushels, fields: List<FieldLoss> }

// Lists every field, with the costliest first.
fn show_losses(boss: Staff<Text>, request: Request) -> Losses {
  database.read(request, state => {
    var fields = List<FieldLoss>()
    crew_views.for_each_field(state, access.viewer_for_boss(boss), (farm, field, expected) => {
      fields.push(FieldLoss {
        farm,
        field,
        ripe_on: expected.ripe_on.map(day => date_of(day)),
        done_on: expected.done_on.map(day => date_of(day)),
        crop_bushels: expected.whole_crop,
        lost_bushels: expected.loss,
      })
    })

    fields.sort_by(field => -field.lost_bushels)
    Losses { lost_bushels: fields.sum(field => field.lost_bushels), fields }
  })
}

// A name is none once its farm or field has been withdrawn.
data FieldDelayView {
  farm_id: Text,
  farm: Text?,
  field_id: Text,
  field: Text?,
  was_done_on: time.Date?,
  done_on: time.Date?,
  added_loss_bushels: Bushels,
}

FieldDelayView is Json { writes_null = true }

data DelayView {
  at: Moment,
  trigger: Text,
  cause: Text,
  added_loss_bushels: Bushels,
  fields: List<FieldDelayView>,
}

// `names` has the name of each farm and each field, by its id.
fn DelayView.of(delay: Delay, names: Map<Text, Text>) -> DelayView {
  DelayView {
    at: delay.at,
    trigger: delay.trigger.kind(),
    cause: delay.trigger.describe(id => names.get(id) else "a canceled farm"),
    added_loss_bushels: delay.fields.sum(field => field.added_loss),
    fields: delay.fields.map(field => FieldDelayView {
      farm_id: field.farm_id,
      farm: names.get(field.farm_id),
      field_id: field.field_id,
      field: names.get(field.field_id),
      was_done_on: field.was_done_on.map(day => date_of(day)),
      done_on: field.done_on.map(day => date_of(day)),
      added_loss_bushels: field.added_loss,
    }),
  }
}

fn names_by_id(state: State, viewer: Viewer) -> Map<Text, Text> {
  var names = Map<Text, Text>()
  for id in viewer.farm_ids(state) {
    farm = viewer.farm(state, id)
    names[id] = farm.name
    for entry in farm.fields { names[entry.id] = entry.name }
  }

  names
}

data Wanted is http.Query { from: Text = "" }
data DelayList { delays: List<DelayView>, next: Text? }
DelayList is Json { writes_null = true }

const delays_per_page = 20

fn list_delays(boss: Staff<Text>, request: Request, wanted: Wanted) -> DelayList {
  database.read(request, state => {
    names = names_by_id(state, access.viewer_for_boss(boss))
    newest_first = state.delays.all().reversed()
    page = newest_first.page(wanted.from, delays_per_page, (_, delay) => DelayView.of(delay, names))
    DelayList { delays: page.items, next: page.next }
  })
}
