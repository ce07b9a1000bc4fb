// The routes for a farm's fields.
import error
import json { Json }
import time
import server/http { Created, Reply, Request, Response }
import server/verbs { Verbs }
import ./access { Booker, Viewer }
import ./calendar { Day }
import ./crop { Maturity, Soil, Wheat }
import ./farm_views
import ./field { BushelsPerAcre, Field, Planting, Refusal, SomeAcres }
import ./record_rules { inside }
import ./revision
import ./state { Name, State }

pub fn add_routes(edit router: http.Router<Text>) {
  router.write("POST /farms/:id/fields", add)
  router.write("PUT /farms/:id/fields/:field_id", correct)
  router.write("DELETE /farms/:id/fields/:field_id", withdraw)
}

const max_fields_per_farm = 40

fn error_for(refusal: Refusal) -> error.Error {
  match refusal {
    :more_than_the_field =>
      error.conflict("more acres would be cut than the field has", code: "overcut")
    :before_sowing => error.conflict("the field would be cut before it was sown", code: "not_sown")
    :no_such_cut => error.not_found()
  }
}

// Edits a field, if the viewer may.
pub fn change_field(
  edit state: State,
  viewer: Viewer,
  id: Str,
  field_id: Str,
  change: fn(edit Field) fails Refusal | error.Error,
) {
  claim if succeeds {
    (old state).farms.row(id) is some(was)
      and state.farms.row(id) is some(stored)
      and inside(stored).place == inside(was).place
  }

  access.change_farm(edit state, viewer, id, farm => {
    at = error.found(farm.find_field(field_id))
    change(edit farm.fields[at]) catch Refusal(refusal) { fail error_for(refusal) }
  })
}

data FieldForm is Json {
  name: Name,
  acres: SomeAcres,
  sown: time.Date,
  wheat: Wheat,
  soil: Soil,
  bushels_per_acre: BushelsPerAcre,
  degree_days: Maturity?,
}

fn FieldForm.planting(self) -> Planting {
  Planting {
    sown: @sown.day_number(),
    wheat: @wheat,
    maturity: @degree_days,
    soil: @soil,
    bushels_per_acre: @bushels_per_acre,
  }
}

fn check_sowing(sown: Day, today: Day) {
  error.check(calendar.is_near(sown, today), "sown must be within a year of today")
}

fn add(booker: Booker, request: Request, id: Str, form: FieldForm) -> Response {
  booker.write(request, (state, tx, viewer) => {
    (today, field_id) = (state.today(tx.now), tx.new_id())
    revision.apply(
      edit state,
      tx.now,
      :booking(id),
      draft => access.change_farm(edit draft, viewer, id, farm => {
        check_sowing(form.sown.day_number(), today)
        if farm.is_harvested() {
          fail error.conflict("this harvest is over, so book the farm again", code: "harvested")
        }

        if farm.fields.size >= max_fields_per_farm {
          fail error.conflict("a farm has at most {max_fields_per_farm} fields", code: "too_many")
        }

        farm.fields.push(Field(field_id, form.name, form.planting(), form.acres))
      }),
    )

    Created(farm_views.field_view(state, tx.members, viewer, id, field_id)).respond()
  })
}

fn correct(booker: Booker, request: Request, id: Str, field_id: Str, form: FieldForm) -> Response {
  booker.write(request, (state, tx, viewer) => {
    today = state.today(tx.now)
    revision.apply(edit state, tx.now, :booking(id), draft => {
      change_field(edit draft, viewer, id, field_id, entry => {
        planting = form.planting()
        if planting.sown != entry.planting.sown { check_sowing(planting.sown, today) }
        entry.correct(planting, form.acres)
        entry.name = form.name
      })
    })

    http.json_of(200, farm_views.field_view(state, tx.members, viewer, id, field_id))
  })
}

fn withdraw(booker: Booker, request: Request, id: Str, field_id: Str) -> Response {
  booker.write(request, (state, tx, viewer) => {
    revision.apply(
      edit state,
      tx.now,
      :booking(id),
      draft => access.change_farm(edit draft, viewer, id, farm => {
        removed = farm.fields.remove(error.found(farm.find_field(field_id)))
        if not removed.cuts.is_empty() {
          fail error.conflict("part of this field has been cut", code: "already_cut")
        }
      }),
    )

    http.empty(204)
  })
}
