// Where a machine has been, going by the boss's reports and its cuts. It's kept with the machine,
// since a farm's cuts go when its booking is removed.
import server/store
import ./calendar { Day }
import ./field { Cut, SomeAcres }
import ./roads { Place }
import ./schedule { AcresPerHour, minutes_per_day, Mph }
import ./track_rules

// `ready` is the boss's word that the machine is there by the morning, however it travels. It has
// to drive to the others.
pub type Event = ready | arrived | cut(id: Text, acres: SomeAcres)

pub data Sighting { day: Day, place: Place, event: Event }

pub type Track {
  // The track begins here, on the morning of `first_day()`.
  pub readonly origin: Place,

  // The machine's first day in service. Unlike `Machine.available_from`, no breakdown moves it.
  pub readonly starts_on: Day,

  // These are in order of their days, and within a day, in the order that they were entered.
  pub readonly sightings: List<Sighting> = [],

  // A cut from before this day is left out. Older data has none until its next cut.
  pub readonly known_from: Day? = none,
}

pub Track is store.Row {
  starts_on as "since"
  known_from as "earliest"
}

pub Track is Equal

// A machine may turn up early, so its track begins on the day that it's added, at the latest.
pub fn Track.new(origin: Place, starts_on: Day, added_on: Day) -> Track {
  Track { origin, starts_on, known_from: min(starts_on, added_on) }
}

// For a machine that was saved before there were tracks.
pub fn Track.for_older_data(origin: Place, starts_on: Day) -> Track { Track { origin, starts_on } }

fn Track.first_day(self) -> Day { @known_from else @starts_on }

// An older one would only matter if all of these were undone. Today's are kept however many there
// are, since each takes some of its hours.
const most_sightings = 200

pub fn Track.place(self) -> Place { @sightings.last()?.place else @origin }

fn Track.has_move_after(self, today: Day) -> Bool { @sightings.any(it => it.day > today) }

// Whether the machine's first day, or a move, is still to come.
pub fn Track.is_waiting(self, today: Day) -> Bool { @starts_on > today or @has_move_after(today) }

// The earliest working minute at which the machine can have finished all of this. The time of day
// isn't entered, so each day's driving and cutting are taken to have begun that morning.
pub fn Track.free_at(self, rate: AcresPerHour, speed: Mph) -> Int {
  claim every time: Int {
    track_rules.is_done_by(self, @sightings.size, rate, speed, time) == (result <= time)
  }

  // No hour is given out twice: whatever is entered for a day comes out of that day's ten hours.
  claim every day: Int {
    worked = track_rules.minutes_on(day, self, @sightings.size, rate, speed)
    if track_rules.is_in_order(self) and worked > 0 { day * 600 + min(worked, 600) <= result }
  }

  var place = @origin, clock = @first_day() * minutes_per_day
  for done, sighting in @sightings {
    invariant place == if done == 0 { @origin } else { @sightings[done - 1].place }
    invariant every time: Int {
      track_rules.is_done_by(self, done, rate, speed, time) == (clock <= time)
    }

    invariant every day: Int {
      worked = track_rules.minutes_on(day, self, done, rate, speed)
      if track_rules.is_in_order(self) and worked > 0 { day * 600 + min(worked, 600) <= clock }
    }

    morning = sighting.day * minutes_per_day
    clock = max(clock, morning)
    if sighting.event is not :ready {
      clock += schedule.driving_minutes(
        roads.miles_between(place.point(), sighting.place.point()),
        speed,
      )
    }

    if sighting.event is :cut(_, acres) { clock += schedule.cutting_minutes(acres, rate) }

    // Overtime doesn't delay the next day's start.
    clock = min(clock, morning + minutes_per_day)
    place = sighting.place
  }

  clock
}

// The earliest working minute at which the machine can have finished these cuts, or none if it made
// none of them.
pub fn Track.done_with(self, cut_ids: Set<Text>, rate: AcresPerHour, speed: Mph) -> Int? {
  last = try @sightings.find_last_where(it => it.event is :cut(id, _) and cut_ids.has(id))
  Track { ..self, sightings: @sightings[..last + 1] }.free_at(rate, speed)
}

fn Track.add(edit self, take sighting: Sighting, today: Day) {
  @sightings.insert(@sightings.partition_point(other => other.day <= sighting.day), sighting)
  spare = min(@sightings.size - most_sightings, @sightings.partition_point(it => it.day < today))
  if spare > 0 { @forget(spare) }
}

// Drops this many of the oldest sightings, and begins the track where the last of them was.
fn Track.forget(edit self, count: Int) {
  Sighting { place, day, .. } = @sightings[count - 1]
  (@origin, @known_from) = (place, day)
  @sightings.remove_range(0, count)

  // If the machine turned up early, nothing else would now show that it has started.
  @starts_on = min(@starts_on, day)
}

pub fn Track.add_cut(edit self, cut: Cut, place: Place, today: Day) {
  // Older data doesn't say when a machine was added, but its id does.
  if @known_from is none {
    @known_from = min(@starts_on, calendar.day_of_id(cut.machine))
  }

  if cut.day < @first_day() { return }
  @add(Sighting { day: cut.day, place, event: :cut(cut.id, cut.acres) }, today)
}

pub fn Track.remove_cut(edit self, id: Str) {
  @sightings.retain(sighting => not (sighting.event is :cut(cut_id, _) and cut_id == id))
}

// Takes the boss's word that the machine has got to `place` today, or will be ready there on a
// later day. That's the new day of whatever it's waiting for.
pub fn Track.report(edit self, place: Place, day: Day, today: Day) {
  require day >= today

  is_new = @starts_on > today

  // A new first day alone isn't a move, so it takes no machine back from where it turned up.
  if place != @place() or @has_move_after(today) {
    @sightings.retain(sighting => sighting.day <= today)

    // A machine that has yet to start or turn up has nowhere to drive from.
    if is_new and @sightings.is_empty() { @origin = place }
    @add(Sighting { day, place, event: if day > today { :ready } else { :arrived } }, today)
  }

  if is_new { @starts_on = day }
}
