import ./field { Cut, Planting }
import ./schedule { Area }

// It holds 4,000 bushels, so each day costs 10.
fn north() -> Field {
  planting = Planting { sown: 0, wheat: :spring, maturity: none, soil: :loam, bushels_per_acre: 40 }
  Field("north", "North", planting, 100)
}

fn visit(day: Day, acres: Area) -> Visit {
  Visit {
    machine: "red",
    day,
    start_minute: 0,
    minutes: 600,
    acres,
    road_miles: 0,
    road_minutes: 0,
  }
}

test "each acre loses grain for each day that it stands ripe" {
  expect estimate(north(), 50, [visit(50, 100)], 0) == 0
  expect estimate(north(), 50, [visit(53, 100)], 0) == 30
  expect estimate(north(), 50, [visit(51, 50), visit(54, 50)], 0) == 25
}

test "acres that were cut count up to the day of their cut" {
  var entry = north()
  entry.add_cut(Cut { id: "early", machine: "red", day: 48, acres: 50 })
  entry.add_cut(Cut { id: "late", machine: "red", day: 52, acres: 25 })
  expect estimate(entry, 50, [visit(58, 25)], 0) == 5 + 20
}

test "a field can lose its whole crop and no more, and only if it ripens" {
  expect estimate(north(), 50, [visit(700, 100)], 0) == whole_crop(north())
  expect estimate(north(), 50, [], 100) == 4_000
  expect estimate(north(), none, [], 100) == 0
}
