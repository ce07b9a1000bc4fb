import ./roads { Latitude }

fn at(latitude: Latitude) -> Place { Place { latitude, longitude: -98 } }

test "a cut that's entered late only counts once the later ones are undone" {
  var track = Track { origin: at(37), since: 10 }
  track.add_cut("second", at(39), 12)
  track.add_cut("first", at(38), 11)
  track.add_cut("before it joined", at(30), 9)
  expect track.place() == at(39)

  track.remove_cut("second")
  expect track.place() == at(38)
  track.remove_cut("first")
  expect track.place() == at(37)
}

test "a move that's still to come outlasts the cuts before it, until it's replaced" {
  var track = Track { origin: at(37), since: each(5, 15) }
  track.report(at(40), 14, today: 10)
  track.add_cut("last one here", at(37), 10)
  expect track.place() == at(40) and track.last_day() == 14

  track.report(at(41), 10, today: 10)
  expect track.place() == at(41) and track.last_day() == 10
  track.add_cut("first one there", at(42), 10)
  expect track.place() == at(42)
}

test "a long track keeps only its latest sightings" {
  var track = Track { origin: at(37), since: 0 }
  for day in 0..300 { track.add_cut("{day}", at(Latitude(day % 90)), day) }
  expect track.sightings.size == 200 and track.place() == at(29)
  for day in 100..300 { track.remove_cut("{day}") }
  expect track == Track { origin: at(9), since: 99 }
}
