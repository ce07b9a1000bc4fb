// Where a machine has been, going by the boss's reports and its cuts. It's kept with the machine,
// since a farm's cuts go when its booking is removed.
import ./calendar { Day }
import ./roads { Place }

pub type Event = report | cut(id: Text)

pub data Sighting { day: Day, place: Place, event: Event }

// The machine was at `origin` on the day `since`. The sightings after that are in order of their
// days, and within a day, in the order that they were entered.
pub data Track { origin: Place, since: Day, sightings: List<Sighting> = [] }

// An older one would only matter if all of these were undone.
const most_sightings = 200

pub fn Track.place(self) -> Place { @sightings.last()?.place else @origin }

// This is in the future if a move has been reported ahead of time.
pub fn Track.last_day(self) -> Day { @sightings.last()?.day else @since }

fn Track.add(edit self, take sighting: Sighting) {
  if sighting.day < @since { return }
  @sightings.insert(@sightings.partition_point(other => other.day <= sighting.day), sighting)
  if @sightings.size > most_sightings {
    oldest = @sightings.remove(0)
    (@origin, @since) = (oldest.place, oldest.day)
  }
}

pub fn Track.add_cut(edit self, id: Str, place: Place, day: Day) {
  @add(Sighting { day, place, event: :cut(id) })
}

pub fn Track.remove_cut(edit self, id: Str) {
  @sightings.retain(sighting => not (sighting.event is :cut(cut_id) and cut_id == id))
}

// The machine is at `place` today, or will be on a later day. This replaces any move that's still
// to come.
pub fn Track.report(edit self, place: Place, day: Day, today: Day) {
  require day >= today

  if @since > today {
    self = Track { origin: place, since: day }
    return
  }

  @sightings.retain(sighting => sighting.day <= today)
  @add(Sighting { day, place, event: :report })
}
