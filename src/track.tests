import ./roads { Latitude }

fn at(latitude: Latitude) -> Place { Place { latitude, longitude: -98 } }

fn Track.cut_at(edit self, latitude: Latitude, day: Day, id: Str, acres: SomeAcres = 10) {
  @add_cut(Cut { id, machine: "red", day, acres }, at(latitude), today: day)
}

test "a cut that's entered late only counts once the later ones are undone" {
  var track = Track(at(37), 10, added_on: 10)
  track.cut_at(39, 12, "second")
  track.cut_at(38, 11, "first")
  track.cut_at(30, 9, "before it joined")
  expect track.place() == at(39)

  track.remove_cut("second")
  expect track.place() == at(38)
  track.remove_cut("first")
  expect track.place() == at(37)
}

test "a move that's still to come outlasts the cuts before it, until it's replaced" {
  var track = Track(at(37), each(5, 15), added_on: 5)
  track.report(at(40), 14, today: 10)
  track.cut_at(37, 10, "last one here")
  expect track.place() == at(40) and track.sightings.last()?.day == 14

  track.report(at(41), 10, today: 10)
  expect track.place() == at(41) and track.sightings.last()?.day == 10
  track.cut_at(42, 10, "first one there")
  expect track.place() == at(42)
}

test "a long track keeps only its latest sightings" {
  var track = Track(at(37), 0, added_on: 0)
  for day in 0..300 { track.cut_at(Latitude(day % 90), day, "{day}") }
  expect track.sightings.size == 200 and track.place() == at(29)
  for day in 100..300 { track.remove_cut("{day}") }
  expect track == Track { origin: at(9), starts_on: 0, known_from: 99 }
}

test "a machine that turned up early has started for good once its first cuts are forgotten" {
  var track = Track(at(37), 350, added_on: 0)
  for day in 0..300 { track.cut_at(38, day, "{day}") }
  for day in 100..300 { track.remove_cut("{day}") }
  expect not track.is_waiting(300)

  track.report(at(39), 300, today: 300)
  expect track.free_at(10, 10) == 300 * 600 + 414
}

// It cuts an acre in 6 minutes, and drives a degree north in 414.
fn Track.minutes_into(self, day: Day) -> Int { @free_at(10, 10) - day * 600 }

test "a drive takes the hours of its own day, however many the day before had left" {
  var track = Track(at(37), 10, added_on: 10)
  track.cut_at(38, 11, "today")
  expect track.minutes_into(11) == 414 + 60
  track.cut_at(37, 10, "yesterday morning", 50)
  expect track.minutes_into(11) == 414 + 60
  track.cut_at(37, 10, "until late at night", 150)
  expect track.minutes_into(11) == 414 + 60
}

test "a drive counts against today, however many entries follow it" {
  var track = Track(at(37), 10, added_on: 10)
  for number in 0..250 { track.cut_at(38, 10, "{number}", 0.1) }
  expect track.free_at(100, 20) - 10 * 600 == 207 + 250
}

test "a move that's too long for its day takes no more than that day" {
  var track = Track(at(37), 10, added_on: 10)
  track.report(at(47), 10, today: 10)
  expect track.minutes_into(11) == 0
}

test "a machine that's reported ready for a later day has all of that day" {
  var track = Track(at(37), 10, added_on: 10)
  track.report(at(47), 11, today: 10)
  expect track.minutes_into(11) == 0
}

test "a cut is over once it and the work before it are, whatever came after" {
  var track = Track(at(37), 0, added_on: 0)
  for id in ["first", "second", "third"] { track.cut_at(38, 0, id) }
  expect track.done_with(Set<Text>.of(["second", "first"]), 10, 10) == 414 + 120
  expect track.done_with(Set<Text>.of(["another machine's"]), 10, 10) is none
}
