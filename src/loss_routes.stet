// The boss's view of what waiting costs.
import json { Json }
import time
import server/http { Request, Staff }
import server/verbs { Verbs }
import ./access
import ./calendar { date_of }
import ./farm_views { Named }
import ./loss { Bushels }
import ./state { database }

pub fn add_routes(edit router: http.Router<Text>) { router.read("GET /losses", show_losses) }

data FieldLoss {
  farm: Named,
  field: Named,
  ripe_on: time.Date?,
  done_on: time.Date?,
  crop_bushels: Bushels,
  lost_bushels: Bushels,
}

FieldLoss is Json { writes_null = true }

data Losses is Json { lost_bushels: Bushels, fields: List<FieldLoss> }

// Lists every field, with the costliest first.
fn show_losses(boss: Staff<Text>, request: Request) -> Losses {
  database.read(request, state => {
    viewer = access.viewer_for_boss(boss)
    var fields = List<FieldLoss>()
    for id in viewer.farm_ids(state) {
      farm = viewer.farm(state, id)
      for at, expected in viewer.forecast(state, id).fields {
        fields.push(FieldLoss {
          farm: Named { id, name: farm.name },
          field: Named { id: expected.id, name: farm.fields[at].name },
          ripe_on: expected.ripe_on.map(day => date_of(day)),
          done_on: expected.done_on.map(day => date_of(day)),
          crop_bushels: expected.whole_crop,
          lost_bushels: expected.loss,
        })
      }
    }

    fields.sort_by(field => -field.lost_bushels)
    Losses { lost_bushels: fields.sum(field => field.lost_bushels), fields }
  })
}
