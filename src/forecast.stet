// Works out, from everything that's been entered, when each field will be ripe and who will cut it.
import ./calendar { Day }
import ./crop { Outlook }
import ./field { Field }
import ./forecast_rules { climate_in, cut_among, cut_in_fields, cut_on_farms, first_field }
import ./itinerary
import ./loss { Bushels }
import ./promise { Arrival, Window }
import ./schedule { Acres, Area, Hold, Job, minutes_per_day, Rig, Visit }
import ./state { Farm, Machine, Run, State }
import ./weather { Conditions }

// How far ahead we look. It covers a crop that's sown a year from now and stands for a year.
const horizon_days = 730

// A farm as a revision finds it. `promised` is the window that it has had until now.
pub data Booking { id: Text, owner: Text, farm: Farm, promised: Window? }

// The rules in forecast_rules.stet are stated of these lists.
pub spec fn farms_of(bookings: [Booking]) -> [Farm] { bookings.map(booking => booking.farm) }

pub spec fn ids_of(bookings: [Booking]) -> [Text] { bookings.map(booking => booking.id) }

// A farm that the crew has yet to reach is due on the last day of its window.
fn Booking.due_on(self) -> Day? {
  if @farm.fields.all(entry => entry.cuts.is_empty()) { @promised?.last } else { none }
}

// `ripe_on` is none if the crop won't ripen within the horizon. `done_on` is the day of its last
// cut, and is none while any acres are unscheduled.
pub data FieldForecast {
  id: Text,
  ripe_on: Day?,
  visits: List<Visit>,
  unscheduled: Area,
  done_on: Day?,
  whole_crop: Bushels,
  loss: Bushels,
}

fn FieldForecast.of(entry: Field, job: Job) -> FieldForecast {
  ripe_on = job.outlook.ripe_on
  last_day = (entry.cuts.map(cut => cut.day) + job.visits.map(visit => visit.day)).max()
  FieldForecast {
    id: entry.id,
    ripe_on,
    visits: job.visits,
    unscheduled: job.unscheduled,
    done_on: if job.unscheduled == 0 { last_day } else { none },
    whole_crop: loss.whole_crop(entry),
    loss: loss.estimate(entry, ripe_on, job.visits, job.unscheduled),
  }
}

// What the schedule holds for one farm. Both lists have its fields in the same order as it does.
pub data Prediction { fields: List<FieldForecast>, outlooks: List<Outlook>, arrival: Arrival? }

// What a farmer was last told.
pub data Forecast { fields: List<FieldForecast>, arrival: Arrival?, window: Window? }

// One station's weather, from the day `first` to the horizon.
data Series { first: Day, days: List<Conditions> }

spec fn is_series_for(series: Series, state: State, id: Text, today: Day) -> Bool {
  state.stations.row(id) is some(station)
    and series.days == forecast_rules.weather_from(
      state.readings.contents(),
      id,
      station.normals,
      series.first,
      today,
    )
}

// Returns the weather at each station, from the earliest sowing on any of its farms.
fn weather_by_station(state: State, bookings: [Booking], today: Day) -> Map<Text, Series> {
  claim every farm in farms_of(bookings) {
    result.get(farm.station) is some(series) and is_series_for(series, state, farm.station, today)
  }

  var firsts = Map<Text, Day>(), all = Map<Text, Series>()
  for done, booking in bookings {
    invariant every i in 0..done { firsts.has(bookings[i].farm.station) }

    edit first = firsts.get_or_insert(booking.farm.station, today)
    for entry in booking.farm.fields { first = min(first, entry.planting.sown) }
  }

  for id, first in firsts {
    invariant every key, _ in firsts { _rest.has(key) or all.has(key) }
    invariant every key, series in all { is_series_for(series, state, key, today) }

    station = state.stations.get(id) else panic("a farm's station is never removed")
    days = List.filled_by(today + horizon_days - first, offset => {
      weather.conditions_on(
        first + offset,
        state.readings.get((id, first + offset)),
        station.normals,
      )
    })

    all[id] = Series { first, days }
  }

  all
}

spec fn is_job_for(job: Job, state: State, farm: Farm, entry: Field, today: Day) -> Bool {
  job.acres == entry.remaining
    and identical(job.point, farm.place.point())
    and forecast_rules.is_outlook_for(
      job.outlook,
      climate_in(state),
      farm.station,
      entry.planting,
      today,
    )
}

spec fn are_jobs_for(jobs: [Job], state: State, farms: [Farm], today: Day) -> Bool {
  every i, farm in farms {
    every k, entry in farm.fields {
      jobs.get(first_field(farms, i) + k) is some(job)
        and job.farm == i
        and is_job_for(job, state, farm, entry, today)
    }
  }
}

// Returns a job for each field, farm by farm.
fn jobs_for(state: State, bookings: [Booking], today: Day) -> List<Job> {
  claim result.size == first_field(farms_of(bookings), bookings.size)
    and are_jobs_for(result, state, farms_of(bookings), today)
  claim every job in result { job.visits.is_empty() }

  spec farms = farms_of(bookings)
  by_station = weather_by_station(state, bookings, today)
  var jobs = List<Job>()
  for i, booking in bookings {
    invariant jobs.size == first_field(farms, i) and are_jobs_for(jobs, state, farms[..i], today)

    farm = booking.farm
    series = by_station.get(farm.station) else panic("each farm's station has a series")
    prove farm == farms[i] and is_series_for(series, state, farm.station, today)
    spec earlier = jobs
    for done, entry in farm.fields {
      invariant jobs.size == earlier.size + done and are_jobs_for(jobs, state, farms[..i], today)
      invariant every k in 0..done {
        jobs[earlier.size + k].farm == i
          and is_job_for(jobs[earlier.size + k], state, farm, farm.fields[k], today)
      }

      planting = entry.planting
      days = series.days[planting.sown - series.first..]
      autumn = crop.autumn_days(planting.wheat, planting.sown)
      outlook = crop.outlook(planting.sown, planting.degree_days(), planting.soil, days, autumn)
      job = Job(i, farm.place.point(), outlook, entry.remaining)
      prove is_job_for(job, state, farm, entry, today)
      jobs.push(job)
    }
  }

  jobs
}

// Returns the acres that each machine has cut on this day.
fn acres_by_machine(bookings: [Booking], day: Day) -> Map<Text, Acres> {
  claim every id: Text {
    (result.get(id) else 0).units == cut_on_farms(farms_of(bookings), id, day)
  }

  spec farms = farms_of(bookings)
  var totals = Map<Text, Acres>()
  for i, booking in bookings {
    invariant every id: Text {
      (totals.get(id) else 0).units == cut_on_farms(farms[..i], id, day)
    }

    for k, entry in booking.farm.fields {
      for n, cut in entry.cuts {
        invariant every id: Text {
          (totals.get(id) else 0).units
            == cut_on_farms(farms[..i], id, day)
              + cut_in_fields(booking.farm.fields[..k], id, day)
              + cut_among(entry.cuts[..n], id, day)
        }

        if cut.day == day { totals.get_or_insert(cut.machine, 0) += cut.acres }
      }
    }
  }

  totals
}

spec fn is_hold_for(hold: Hold, run: Run, ids: [Text]) -> Bool {
  hold.through == run.through
    and every at, id in ids { itinerary.is_listed(hold, at) == run.farms.has(id) }
}

// A run lasts until today's cuts on its farms were over, whichever machines made them. Otherwise,
// entering the day's work would free a machine for hours that it had spent waiting.
fn hold_for(run: Run, state: State, bookings: [Booking], today: Day) -> Hold {
  claim is_hold_for(result, run, ids_of(bookings))

  positions = List<Size?>.filled_by(bookings.size, at => run.farms.find(bookings[at].id))
  var cut_ids = Set<Text>()
  for at, booking in bookings {
    if positions[at] is none { continue }
    for entry in booking.farm.fields {
      for cut in entry.cuts {
        if cut.day == today { cut_ids.add(cut.id) }
      }
    }
  }

  ends = state.machines.all().values().filter_map(machine => {
    machine.track.done_with(cut_ids, machine.acres_per_hour, machine.road_mph)
  })

  Hold { positions, through: run.through, cut_until: ends.max() else today * minutes_per_day }
}

// Returns the machines, each with what's left of today after its cuts and its driving.
fn rigs_for(state: State, bookings: [Booking], today: Day) -> List<Rig> {
  claim forecast_rules.is_crew(result, state.machines.entries(), farms_of(bookings), today)
  claim every at, (_, machine) in state.machines.entries() {
    if machine.run is some(run) {
      result[at].hold is some(hold) and is_hold_for(hold, run, ids_of(bookings))
    }
  }

  cut_today = acres_by_machine(bookings, today)
  state.machines.all().to_list().map(((id, machine)) => {
    Machine { acres_per_hour, road_mph, available_from, track, .. } = machine
    track_done_at = track.free_at(acres_per_hour, road_mph)

    // The track has all of today's cuts and driving, except on the day of an upgrade. Earlier
    // releases left off a cut by a machine that had yet to start, or kept no track at all. So the
    // fields' cuts are counted too, up to nightfall.
    cutting = schedule.cutting_minutes(cut_today.get(id) else 0, acres_per_hour)
    cuts_done_at = today * minutes_per_day + min(cutting, minutes_per_day)

    free_at = max(available_from * minutes_per_day, max(cuts_done_at, track_done_at))
    hold = machine.run.map(run => hold_for(run, state, bookings, today))
    Rig { id, acres_per_hour, road_mph, point: track.place().point(), free_at, hold }
  })
}

// The day of the farm's first cut, or else of its first visit.
fn arrival_at(farm: Farm, fields: [FieldForecast]) -> Arrival? {
  claim forecast_rules.is_arrival_at(result, farm, fields)

  if farm.cuts().map(cut => cut.day).min() is some(day) { return Arrival { day, is_actual: true } }

  day = try fields.flat_map(field => field.visits.map(visit => visit.day)).min()
  Arrival { day, is_actual: false }
}

// `jobs` has one for each of the farm's fields.
fn Prediction.of(farm: Farm, jobs: [Job]) -> Prediction {
  fields = List.filled_by(jobs.size, at => FieldForecast.of(farm.fields[at], jobs[at]))
  Prediction { arrival: arrival_at(farm, fields), fields, outlooks: jobs.map(job => job.outlook) }
}

// Returns a prediction for each booking, in the same order.
pub fn for_farms(state: State, bookings: [Booking], today: Day) -> List<Prediction> {
  claim result.size == bookings.size
  claim every i, farm in farms_of(bookings) {
    forecast_rules.is_prediction_for(result[i], climate_in(state), farm, today)
  }

  claim forecast_rules.can_be_driven(
    result.map(it => it.fields),
    farms_of(bookings),
    state.machines.entries(),
    today,
  )

  claim forecast_rules.keep_to_runs(
    result.map(it => it.fields),
    ids_of(bookings),
    state.machines.entries(),
  )

  spec farms = farms_of(bookings)
  var jobs = jobs_for(state, bookings, today)
  rigs = rigs_for(state, bookings, today)
  schedule.assign(edit jobs, rigs, bookings.map(booking => booking.due_on()))
  prove are_jobs_for(jobs, state, farms, today)
  prove every job in jobs {
    every visit in job.visits { today <= visit.day }
  }

  var predictions = List<Prediction>(), next_job = 0
  for i, booking in bookings {
    invariant predictions.size == i and next_job == first_field(farms, i)
    invariant every j in 0..i {
      forecast_rules.is_prediction_for(predictions[j], climate_in(state), farms[j], today)
    }

    invariant every j in 0..i {
      every k, expected in predictions[j].fields {
        jobs.get(first_field(farms, j) + k) is some(job)
          and job.farm == j
          and job.visits == expected.visits
          and job.unscheduled == expected.unscheduled
      }
    }

    invariant identical(
      forecast_rules.sites_on(farms[..i], predictions.map(it => it.fields)),
      schedule.sites_of(jobs[..next_job]),
    )

    farm = booking.farm
    own = jobs[next_job..next_job + farm.fields.size]
    prove every k, entry in farm.fields { is_job_for(own[k], state, farm, entry, today) }
    predictions.push(Prediction.of(farm, own))
    next_job += own.size
  }

  predictions
}
