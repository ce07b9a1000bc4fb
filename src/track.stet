// Where a machine has been, going by the boss's reports and its cuts. It's kept with the machine,
// since a farm's cuts go when its booking is removed.
import ./calendar { Day }
import ./field { Cut, SomeAcres }
import ./itinerary
import ./roads { Place }
import ./schedule { AcresPerHour, minutes_per_day, Mph }

// `ready` is the boss's word that the machine is there by the morning, however it travels. It has
// to drive to the others.
pub type Event = ready | arrived | cut(id: Text, acres: SomeAcres)

pub data Sighting { day: Day, place: Place, event: Event }

// The machine starts from `origin` on the morning of `since`, unless it turns up early. The
// sightings are in order of their days, and within a day, in the order that they were entered. A
// cut from before `earliest` is left out. Older data has none, until `fill_in_earliest`.
pub data Track { origin: Place, since: Day, sightings: List<Sighting> = [], earliest: Day? = none }

pub fn Track.new(origin: Place, since: Day, added_on: Day) -> Track {
  Track { origin, since, earliest: min(since, added_on) }
}

// Older data doesn't say when a machine was added, but its id does.
pub fn Track.fill_in_earliest(edit self, machine_id: Str) {
  if @earliest is none { @earliest = min(@since, calendar.day_of_id(machine_id)) }
}

fn Track.first_day(self) -> Day { @earliest else @since }

// An older one would only matter if all of these were undone. Today's are kept however many there
// are, since each takes some of its hours.
const most_sightings = 200

pub fn Track.place(self) -> Place { @sightings.last()?.place else @origin }

pub fn Track.has_move_after(self, today: Day) -> Bool { @sightings.any(it => it.day > today) }

// The earliest working minute at which the machine can have finished all of this. The time of day
// isn't entered, so each day's driving and cutting are taken to have begun that morning.
pub fn Track.free_at(self, rate: AcresPerHour, speed: Mph) -> Int {
  claim every time: Int {
    itinerary.is_done_by(self, @sightings.size, rate, speed, time) == (result <= time)
  }

  // No hour is given out twice: whatever is entered for a day comes out of that day's ten hours.
  claim every day: Int {
    worked = itinerary.minutes_on(day, self, @sightings.size, rate, speed)
    if itinerary.is_in_order(self) and worked > 0 { day * 600 + min(worked, 600) <= result }
  }

  var place = @origin, clock = @first_day() * minutes_per_day
  for done, sighting in @sightings {
    invariant place == if done == 0 { @origin } else { @sightings[done - 1].place }
    invariant every time: Int {
      itinerary.is_done_by(self, done, rate, speed, time) == (clock <= time)
    }

    invariant every day: Int {
      worked = itinerary.minutes_on(day, self, done, rate, speed)
      if itinerary.is_in_order(self) and worked > 0 { day * 600 + min(worked, 600) <= clock }
    }

    morning = sighting.day * minutes_per_day
    clock = max(clock, morning)
    if sighting.event is not :ready {
      clock += schedule.driving_minutes(
        roads.miles_between(place.point(), sighting.place.point()),
        speed,
      )
    }

    if sighting.event is :cut(_, acres) { clock += schedule.cutting_minutes(acres, rate) }

    // Overtime doesn't delay the next day's start.
    clock = min(clock, morning + minutes_per_day)
    place = sighting.place
  }

  clock
}

// The earliest working minute at which the machine can have finished these cuts, or none if it made
// none of them.
pub fn Track.done_with(self, cut_ids: Set<Text>, rate: AcresPerHour, speed: Mph) -> Int? {
  last = try @sightings.find_last_where(it => it.event is :cut(id, _) and cut_ids.has(id))
  Track { ..self, sightings: @sightings[..last + 1] }.free_at(rate, speed)
}

fn Track.add(edit self, take sighting: Sighting, today: Day) {
  @sightings.insert(@sightings.partition_point(other => other.day <= sighting.day), sighting)
  spare = min(@sightings.size - most_sightings, @sightings.partition_point(it => it.day < today))
  if spare > 0 {
    Sighting { place, day, .. } = @sightings[spare - 1]
    (@origin, @since, @earliest) = (place, day, day)
    @sightings.remove_range(0, spare)
  }
}

pub fn Track.add_cut(edit self, cut: Cut, place: Place, today: Day) {
  if cut.day < @first_day() { return }
  @add(Sighting { day: cut.day, place, event: :cut(cut.id, cut.acres) }, today)
}

pub fn Track.remove_cut(edit self, id: Str) {
  @sightings.retain(sighting => not (sighting.event is :cut(cut_id, _) and cut_id == id))
}

// The machine has got to `place` today, or will be ready there on a later day. This replaces any
// move that's still to come.
pub fn Track.report(edit self, place: Place, day: Day, today: Day) {
  require day >= today

  @sightings.retain(sighting => sighting.day <= today)

  // A machine that has yet to start or turn up has nowhere to drive from.
  if @since > today and @sightings.is_empty() { @origin = place }
  @add(Sighting { day, place, event: if day > today { :ready } else { :arrived } }, today)
}
