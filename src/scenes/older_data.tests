// Opens stores that earlier releases saved, each in a scene on March 1, 2027. Don't save them again
// with a later release.
import server/scenarios { TestClient, kill, start }
import ../main { with_saved_server }
import ./fixtures {
  Degrees, Farm, approve, asks_for_minus_sign, farm_form, february, is_not_approved, is_shut_out,
  listed_machine, log_in, march, may, run_form, start_as, today_for, wait_until,
}

with scenarios

// The release at commit 1f0e37b saved this at 09:00 UTC. Ann has a farm in north Texas, with winter
// wheat that was sown on August 25, and Cyd has none. The boss's own farm and the second machine
// are at longitude 99.
const before_approvals = embed "older_data/before_approvals/"

// The release at commit ff59129 saved this at 16:30 UTC. It has Red, and Ann's farm, whose 100
// acres are ripe on the 3rd.
const before_runs = embed "older_data/before_runs/"

// The release at commit e0de774 saved this at 16:30 UTC. It has the bosses chief, who has a farm,
// and foreman. Red was added at 42 that day, available from the 5th, and stayed there when it cut
// 50 of Ann's 200 ripe acres at 37.
const before_shut_outs = embed "older_data/before_shut_outs/"

fn first_farm(farmer: TestClient) -> Farm {
  shown = farmer.get("/farms")
  farm = Farm { farmer, id: shown.text_at("farms.0.id"), station: shown.text_at("farms.0.station") }
  if shown.int_at("farms.0.fields.size") == 0 { return farm }
  Farm { ..farm, field: "{farm.path()}/fields/{shown.text_at("farms.0.fields.0.id")}" }
}

test "in older data, the accounts that own a farm start approved" {
  with_saved_server(before_approvals, 1m, () => {
    (boss, ann, cyd) = (log_in("chief"), log_in("ann"), log_in("cyd"))
    form = farm_form(ann.get("/stations").text_at("stations.0.id"))
    expect boss.get(first_farm(ann).path()).text_at("farmer") == "ann"
    expect is_not_approved(cyd.post("/farms", form))
    expect ann.delete(first_farm(ann).path()).status() == 204
    kill()
    start([])
    expect ann.post("/farms", form).status() == 201

    // A restart doesn't approve her again.
    expect approve(boss, "ann", false) == 204
    kill()
    start([])
    expect is_not_approved(ann.post("/farms", form))
  })
}

test "in older data, a day that began at 06:00 stays begun" {
  with_saved_server(before_approvals, 1m, () => {
    expect today_for(log_in("cyd")) == "2027-03-01"
    wait_until(march(2), 14, 59)
    expect today_for(log_in("cyd")) == "2027-03-01"
    wait_until(march(2), 15, 1)
    expect scenarios.stored_rows("revised_on").map(row => row.value) == ["20879"]
  })
}

test "in older data, winter wheat follows the limit from the next revision" {
  with_saved_server(before_approvals, 1m, () => {
    ann = first_farm(log_in("ann"))
    expect ann.record().text_at("fields.0.ripe_on") == "2027-02-17"
    wait_until(march(2), 15, 1)
    record = ann.record()
    expect record.text_at("fields.0.ripe_on") == "2027-05-19"
    expect record.text_at("slips.0.reason") == "not_ripe"
  })
}

test "in older data, a place with no minus sign stays until it's changed" {
  with_saved_server(before_approvals, 1m, () => {
    boss = log_in("chief")
    machine = listed_machine(boss, 1).path()
    for change in [
      `{"name":"Blue"}`,
      `{"place":{"latitude":37,"longitude":99},"available_from":"2027-03-09"}`,
      `{"available_from":"2027-03-02"}`,
    ] {
      expect boss.patch(machine, change).json_at("place.longitude") == "99.000000"
    }

    expect asks_for_minus_sign(boss.patch(machine, `{"place":{"latitude":38}}`))
    expect boss.patch(machine, `{"place":{"longitude":-99}}`).status() == 200

    farm = first_farm(boss).sow(100, may(6))
    expect farm.record().json_at("place.longitude") == "99.000000"
  })
}

test "in older data, a farm's place with no minus sign may be left alone or corrected" {
  with_saved_server(before_approvals, 1m, () => {
    farm = first_farm(log_in("chief"))
    same = "\{\"place\":{farm.record().json_at("place")}}"
    for change in [`{"name":"River"}`, same] {
      expect farm.correct(change).json_at("place.longitude") == "99.000000"
    }

    expect asks_for_minus_sign(farm.correct(`{"place":{"latitude":38.5}}`))
    corrected = farm.correct(`{"place":{"longitude":-99}}`)
    expect corrected.json_at("place.longitude") == "-99.000000"
  })
}

test "in older data, a machine has no run, and keeps one through a breakdown and a restart" {
  with_saved_server(before_runs, 8h, () => {
    boss = log_in("chief")
    red = listed_machine(boss)
    expect red.run() == "null" and red.stops() == ["Home 3+0"]

    form = run_form([first_farm(boss)])
    expect red.put_run(form).status() == 200
    red.report(from: march(5))
    kill()
    start([])
    expect red.run() == form and red.stops() == ["Home 5+0"]

    removed = red.put_run(`{"farms": []}`)
    expect removed.status() == 200 and removed.json_at("run") == "null"
    expect red.run() == "null"
  })
}

test "in older data with two bosses, a start that names one shuts out the other" {
  with_saved_server(before_shut_outs, 8h, () => {
    (chief, foreman) = (log_in("chief"), log_in("foreman"))
    start_as("ann")
    farms = chief.get("/farms")
    expect farms.int_at("farms.size") == 2

    start_as(each("foreman", "FOREMAN"))
    expect is_shut_out("chief", chief) and foreman.get("/farms").body == farms.body
  })
}

test "in older data, a machine stays put until it gets a cut from the day it was added or later" {
  with_saved_server(before_shut_outs, 8h, () => {
    (red, ann) = (listed_machine(log_in("chief")), first_farm(log_in("ann")))
    if each(false, true) { wait_until(march(3), 16) }
    for (date, latitude) in [(february(28), Degrees(42)), (march(1), Degrees(37))] {
      expect red.latitude() == 42
      expect red.cut(ann, 10, date).status() == 201 and red.latitude() == latitude
    }
  })
}

test "in older data, a cut that's missing from its machine's track still takes today's hours" {
  with_saved_server(before_shut_outs, 8h, () => {
    red = listed_machine(log_in("chief"))
    red.report(from: march(1))

    // The cut takes 300 minutes, and the drive from 42 takes 2,070.
    expect red.stops()[0] == "ann farm 4+570"
  })
}
