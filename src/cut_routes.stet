// The boss's routes for what has been cut. A cut is kept both in its field and on its machine's
// track.
import error
import json { Json }
import time
import server/http { Created, Reply, Request, Response, Staff }
import server/verbs { Verbs }
import ./access
import ./farm_views
import ./field { Cut, SomeAcres }
import ./field_routes
import ./revision
import ./state { database }

pub fn add_routes(edit router: http.Router<Text>) {
  router.write("POST /farms/:id/fields/:field_id/cuts", record)
  router.write("DELETE /farms/:id/fields/:field_id/cuts/:cut_id", undo)
}

const max_cuts_per_field = 200

data CutForm is Json { machine: Text, date: time.Date, acres: SomeAcres }

// A cut is a fact, so it's accepted even where the crop was predicted green or wet.
fn record(boss: Staff<Text>, request: Request, id: Str, field_id: Str, form: CutForm) -> Response {
  database.write(request, boss, (state, tx) => {
    (viewer, today) = (access.writer_for(tx), state.today(tx.now))
    cut = Cut {
      id: tx.new_id(),
      machine: form.machine,
      day: form.date.day_number(),
      acres: form.acres,
    }

    error.check(cut.day <= today, "a cut can't be in the future")
    place = viewer.farm(state, id).place
    revision.apply(edit state, tx.now, :cut(id), draft => {
      is_known =
        draft.machines.update(cut.machine, machine => { machine.track.add_cut(cut, place, today) })

      error.check(is_known, "there's no such machine")
      field_routes.change_field(edit draft, viewer, id, field_id, entry => {
        if entry.cuts.size >= max_cuts_per_field {
          fail error.conflict("a field has at most {max_cuts_per_field} cuts", code: "too_many")
        }

        entry.add_cut(cut)
      })
    })

    Created(farm_views.CutView.of(cut)).respond()
  })
}

fn undo(boss: Staff<Text>, request: Request, id: Str, field_id: Str, cut_id: Str) -> Response {
  database.write(request, boss, (state, tx) => {
    viewer = access.writer_for(tx)
    revision.apply(edit state, tx.now, :cut(id), draft => {
      field_routes.change_field(edit draft, viewer, id, field_id, entry => entry.remove_cut(cut_id))
      for machine_id in draft.machines.all().keys() {
        _ = draft.machines.update(machine_id, machine => machine.track.remove_cut(cut_id))
      }
    })

    http.empty(204)
  })
}
