// How much of a machine's time the entries on its track take. Only claims use this module. It
// shares nothing with track.stet's own reckoning but the distance between two places.
import ./roads
import ./schedule { AcresPerHour, Mph }
import ./track { Track }

// The minutes that the sighting at this index takes: the drive that leads to it, and any cutting.
spec fn minutes_for(track: Track, at: Int, rate: AcresPerHour, speed: Mph) -> Int? {
  if not (0 <= at < track.sightings.size) { return none }
  sighting = track.sightings[at]
  if sighting.event is :ready { return 0 }

  from = if at == 0 { track.origin } else { track.sightings[at - 1].place }
  miles = try roads.measure(from.point(), sighting.place.point())
  cutting = if sighting.event is :cut(_, acres) {
    (acres.units * 60).ceil_div(rate.units)
  } else {
    0
  }

  (miles * 60).ceil_div(speed) + cutting
}

// Working back from `time`, there's room for the first `count` sightings on this track, each on its
// own day with the drive that leads to it. What's entered for a day is over by nightfall.
pub spec fn is_done_by(
  track: Track,
  count: Int,
  rate: AcresPerHour,
  speed: Mph,
  time: Int,
) -> Bool {
  if not (0 < count <= track.sightings.size) {
    return (track.known_from else track.starts_on) * 600 <= time
  }

  day = track.sightings[count - 1].day
  if (day + 1) * 600 <= time { return true }

  minutes = minutes_for(track, count - 1, rate, speed) else return false
  day * 600 <= time - minutes and is_done_by(track, count - 1, rate, speed, time - minutes)
}

// All the driving and cutting that the first `count` sightings have for this day.
pub spec fn minutes_on(day: Int, track: Track, count: Int, rate: AcresPerHour, speed: Mph) -> Int {
  claim result >= 0
  claim result == 0 or any at in 0..count { track.sightings[at].day == day }

  if not (0 < count <= track.sightings.size) { return 0 }
  earlier = minutes_on(day, track, count - 1, rate, speed)
  if track.sightings[count - 1].day != day { return earlier }
  earlier + (minutes_for(track, count - 1, rate, speed) else 600)
}

pub spec fn is_in_order(track: Track) -> Bool {
  every j, later in track.sightings {
    every i in 0..j { track.sightings[i].day <= later.day }
  }
}
