// Recording and undoing cuts.
import tasks
import server/scenarios
import ./fixtures {
  Machine, add_machine, book_crop, crew_view, field_form, march, parse_date, season_loss, sown_for,
  undo_cut, with_boss,
}

with scenarios

test "a cut takes acres off the field and hours off the day, until it's undone" {
  with_boss(boss => {
    (red, ann) = (add_machine(boss), book_crop(boss, "Ann", 100, march(1)))
    expect ann.farmer.put(ann.field, field_form(150, sown_for(march(1)))).status() == 200
    first = red.cut(ann, 60, march(1))
    expect ann.acres() == ("60.0", "90.0")
    expect ann.record().json_at("fields.0.planned.0.acres") == "40.0"
    expect ann.record().text_at("fields.0.planned.1.date") == "2027-03-02"

    expect red.cut(ann, 91, march(1)).text_at("error") == "overcut"
    expect red.cut(ann, 1, parse_date("2026-12-24")).text_at("error") == "not_sown"
    expect red.cut(ann, 1, march(2)).status() == 400
    expect Machine { boss, id: "stray" }.cut(ann, 1, march(1)).status() == 400
    expect Machine { ..red, boss: ann.farmer }.cut(ann, 1, march(1)).status() == 403
    expect ann.farmer.put(ann.field, field_form(59, sown_for(march(1)))).status() == 409
    expect ann.farmer.delete(ann.field).status() == 409
    expect ann.farmer.delete(ann.path()).status() == 409

    expect red.cut(ann, 90, march(1)).status() == 201
    expect ann.record().json_at("fields.0.planned") == "[]"
    expect ann.farmer.post("{ann.path()}/fields", field_form()).text_at("error") == "harvested"

    expect undo_cut(boss, ann, first) == 204
    expect ann.acres() == ("90.0", "60.0")
  })
}

test "cuts that are entered at the same time can't add up to more than the field" {
  with_boss(boss => {
    (red, ann) = (add_machine(boss), book_crop(boss, "Ann", 100, march(1)))
    statuses =
      simulate(only: [], () => tasks.map_index(3, _ => red.cut(ann, 40, march(1)).status()))
    expect statuses.sorted() == [201, 201, 409]
    expect ann.acres() == ("80.0", "20.0")
  })
}

test "whatever fails, an acknowledged cut is kept and a retry doesn't count it twice" {
  with_boss(boss => {
    (red, ann) = (add_machine(boss), book_crop(boss, "Ann", 100, march(1)))
    keyed = List.filled_by(2, at => {
      Machine { ..red, boss: boss.with_header("idempotency-key", "cut-{at}") }
    })

    replies = simulate(() => tasks.map_index(2, at => keyed[at].cut(ann, 10, march(1))))
    for reply in replies {
      if reply.end is :status(201) { expect ann.record().contains(reply.text_at("id")) }
    }

    expect keyed.all(retry => retry.cut(ann, 10, march(1)).status() == 201)
    expect ann.acres() == ("20.0", "80.0")
    expect ann.record().json_at("fields.0.planned.0.acres") == "80.0"
  })
}

test "a retired machine's cut stands and can be undone, but it gets no new one" {
  with_boss(boss => {
    (red, ann) = (add_machine(boss), book_crop(boss, "Ann", 100, march(1)))
    cut = red.cut(ann, 40, march(1))
    expect boss.delete(red.path()).status() == 204
    expect ann.acres() == ("40.0", "60.0") and ann.unscheduled() == "60.0"
    expect ann.record().text_at("arrival") == "2027-03-01" and ann.slips().is_empty()
    expect season_loss(boss) == "2400.0"
    expect red.cut(ann, 10, march(1)).status() == 400

    expect undo_cut(boss, ann, cut) == 204
    expect ann.unscheduled() == "100.0" and ann.record().json_at("window") == "null"
    expect ann.slips() == ["cut no_machine"]
  })
}

test "a field takes 200 cuts, and each takes its minute of the day" {
  with_boss(boss => {
    (red, ann) = (add_machine(boss), book_crop(boss, "Ann", 100, march(1)))
    for _ in 0..200 { expect red.cut(ann, 0.1, march(1)).status() == 201 }
    expect ann.acres() == ("20.0", "80.0") and ann.planned() == ["66.6 on 1", "13.4 on 2"]
    expect red.stops() == ["Ann 1+200", "Ann 2+0"]

    before = crew_view(boss)
    refused = red.cut(ann, 0.1, march(1))
    expect refused.status() == 409 and refused.text_at("error") == "too_many"
    expect crew_view(boss) == before
  })
}
