// What it means for a schedule to be one that the machines can follow. Only claims use this module.
// It shares nothing with the scheduler but the distance between two places.
import ./roads { Point }
import ./schedule { Hold, Job, Rig, Visit }

// A field's place, and the visits that it's to have.
pub spec data Site { point: Point, visits: List<Visit> }

// A visit to the site with this index.
pub spec data Leg { site: Int, point: Point, visit: Visit }

// The whole crew's visits, with each machine's in the order that it makes them.
pub spec data Itinerary { legs: List<Leg> }

// Times are in working minutes, of which a day has 600.
pub spec fn start_of(visit: Visit) -> Int { visit.day * 600 + visit.start_minute }

pub spec fn end_of(visit: Visit) -> Int { start_of(visit) + visit.minutes }

// The machine has to be on the road by then.
pub spec fn departure_of(visit: Visit) -> Int { start_of(visit) - visit.road_minutes }

// The visit cuts something, ends by nightfall, and allows enough time for its acres and its miles.
pub spec fn has_enough_time(rig: Rig, visit: Visit) -> Bool {
  0 <= visit.start_minute
    and 0 < visit.minutes <= 600 - visit.start_minute
    and 0 < visit.acres.units * 60 <= visit.minutes * rig.acres_per_hour.units
    and 0 <= visit.road_minutes
    and visit.road_miles * 60 <= visit.road_minutes * rig.road_mph
}

spec data Whereabouts { point: Point, free_at: Int }

// Where the machine is after its share of these legs, and when it's done there.
spec fn whereabouts(rig: Rig, legs: [Leg]) -> Whereabouts {
  last = legs.last() else return Whereabouts { point: rig.point, free_at: rig.free_at }
  if last.visit.machine != rig.id { return whereabouts(rig, legs[..legs.size - 1]) }
  Whereabouts { point: last.point, free_at: end_of(last.visit) }
}

// The machine can finish each of its legs, and then drive from there to the next in time.
spec fn can_follow(rig: Rig, legs: [Leg]) -> Bool {
  last = legs.last() else return true
  earlier = legs[..legs.size - 1]
  if last.visit.machine != rig.id { return can_follow(rig, earlier) }

  from = whereabouts(rig, earlier)
  can_follow(rig, earlier)
    and has_enough_time(rig, last.visit)
    and roads.measure(from.point, last.point) == last.visit.road_miles
    and from.free_at + last.visit.road_minutes <= start_of(last.visit)
}

spec fn visits_to(site: Int, legs: [Leg]) -> [Visit] {
  legs.filter(leg => leg.site == site).map(leg => leg.visit)
}

// The legs are exactly the sites' visits, and each is made by one of these machines.
pub spec fn is_itinerary_for(legs: [Leg], sites: [Site], rigs: [Rig]) -> Bool {
  (every at, site in sites { site.visits == visits_to(at, legs) })
    and (every leg in legs {
      0 <= leg.site < sites.size and identical(leg.point, sites[leg.site].point)
    })
    and (every leg in legs {
      any rig in rigs { rig.id == leg.visit.machine }
    })
}

// No machine is anywhere before it could have driven there.
pub spec fn is_drivable(sites: [Site], rigs: [Rig]) -> Bool {
  any plan: Itinerary {
    is_itinerary_for(plan.legs, sites, rigs) and every rig in rigs { can_follow(rig, plan.legs) }
  }
}

// No machine is in two places at once.
pub spec fn has_no_overlap(sites: [Site]) -> Bool {
  every i, one in sites {
    every j, other in sites {
      every m, a in one.visits {
        every n, b in other.visits {
          if a.machine == b.machine and not (i == j and m == n) {
            end_of(a) <= start_of(b) or end_of(b) <= start_of(a)
          }
        }
      }
    }
  }
}

// Each visit is made by one of these machines, which sets out only once it's free.
pub spec fn wait_for_machines(visits: [Visit], rigs: [Rig]) -> Bool {
  every visit in visits {
    any rig in rigs {
      rig.id == visit.machine
        and rig.free_at <= start_of(visit) - visit.road_minutes
        and has_enough_time(rig, visit)
    }
  }
}

// The rest of this file is for the proof of `schedule.assign`.

pub spec fn is_listed(hold: Hold, farm: Int) -> Bool { hold.positions.get(farm) is some(some(_)) }

// By this time, the run's last day is over or its last acre has been cut.
pub spec fn has_ended(hold: Hold, jobs: [Job], time: Int) -> Bool {
  (hold.through + 1) * 600 <= time or every job in jobs {
    if is_listed(hold, job.farm) {
      job.unscheduled == 0 and every visit in job.visits { end_of(visit) <= time }
    }
  }
}

// The machine sets out for a farm that's off its run only once the run has ended.
pub spec fn keeps_to_run(rig: Rig, jobs: [Job]) -> Bool {
  hold = rig.hold else return true
  every job in jobs {
    every visit in job.visits {
      if visit.machine == rig.id and not is_listed(hold, job.farm) {
        has_ended(hold, jobs, departure_of(visit))
      }
    }
  }
}

// The machines in `crew` can follow these legs, which leave them as they are in `rigs`.
pub spec fn leads_to(legs: [Leg], crew: [Rig], rigs: [Rig]) -> Bool {
  rigs.size == crew.size and every at, rig in rigs {
    can_follow(crew[at], legs)
      and identical(rig, Rig {
        ..crew[at],
        point: whereabouts(crew[at], legs).point,
        free_at: rig.free_at,
      })
      and crew[at].free_at <= rig.free_at
      and rig.free_at == whereabouts(crew[at], legs).free_at
  }
}

// Each visit ends by the time that its machine is free.
pub spec fn are_over(visits: [Visit], rigs: [Rig]) -> Bool {
  every visit in visits {
    every rig in rigs {
      if rig.id == visit.machine { end_of(visit) <= rig.free_at }
    }
  }
}
