// Works out, from everything that's been entered, when each field will be ripe and who will cut it.
import ./calendar { Day }
import ./crop { Outlook }
import ./field { Field }
import ./loss { Bushels }
import ./promise { Arrival, Window }
import ./schedule { Acres, Area, Job, minutes_per_day, Rig, Visit }
import ./state { Farm, Machine, State }
import ./weather { Conditions }

// How far ahead we look. It covers a crop that's sown a year from now and stands for a year.
const horizon_days = 730

// `ripe_on` is none if the crop won't ripen within the horizon. `done_on` is the day of its last
// cut, and is none while any acres are unscheduled.
pub data FieldForecast {
  id: Text,
  ripe_on: Day?,
  visits: List<Visit>,
  unscheduled: Area,
  done_on: Day?,
  whole_crop: Bushels,
  loss: Bushels,
}

fn FieldForecast.of(entry: Field, job: Job) -> FieldForecast {
  ripe_on = job.outlook.ripe_on
  last_day = (entry.cuts.map(cut => cut.day) + job.visits.map(visit => visit.day)).max()
  FieldForecast {
    id: entry.id,
    ripe_on,
    visits: job.visits,
    unscheduled: job.unscheduled,
    done_on: if job.unscheduled == 0 { last_day } else { none },
    whole_crop: loss.whole_crop(entry),
    loss: loss.estimate(entry, ripe_on, job.visits, job.unscheduled),
  }
}

// What the schedule holds for one farm. Both lists have its fields in the same order as it does.
pub data Prediction { fields: List<FieldForecast>, outlooks: List<Outlook>, arrival: Arrival? }

// What a farmer was last told.
pub data Forecast { fields: List<FieldForecast>, arrival: Arrival?, window: Window? }

// One station's weather, from the day `first` to the horizon.
data Series { first: Day, days: List<Conditions> }

// Returns the weather at each station, from the earliest sowing on any of its farms.
fn weather_by_station(state: State, farms: [Farm], today: Day) -> Map<Text, Series> {
  var firsts = Map<Text, Day>(), all = Map<Text, Series>()
  for farm in farms {
    edit first = firsts.get_or_insert(farm.station, today)
    for entry in farm.fields { first = min(first, entry.planting.sown) }
  }

  for id, first in firsts {
    station = state.stations.get(id) else panic("a farm's station is never removed")
    days = List.filled_by(today + horizon_days - first, offset => {
      weather.conditions_on(
        first + offset,
        state.readings.get((id, first + offset)),
        station.normals,
      )
    })

    all[id] = Series { first, days }
  }

  all
}

// Returns a job for each field, farm by farm.
fn jobs_for(state: State, farms: [Farm], today: Day) -> List<Job> {
  by_station = weather_by_station(state, farms, today)
  var jobs = List<Job>()
  for farm in farms {
    series = by_station.get(farm.station) else panic("each farm's station has a series")
    for entry in farm.fields {
      planting = entry.planting
      days = series.days[planting.sown - series.first..]
      outlook = crop.outlook(planting.sown, planting.degree_days(), planting.soil, days)
      jobs.push(Job(farm.place.point(), outlook, entry.remaining))
    }
  }

  jobs
}

// Returns the machines, each with what's left of today after the cuts that it has made.
fn rigs_for(state: State, farms: [Farm], today: Day) -> List<Rig> {
  var cut_today = Map<Text, Acres>()
  for farm in farms {
    for entry in farm.fields {
      for cut in entry.cuts {
        if cut.day == today { cut_today.get_or_insert(cut.machine, 0) += cut.acres }
      }
    }
  }

  state.machines.all().to_list().map(((id, machine)) => {
    Machine { acres_per_hour, road_mph, place, available_from, .. } = machine
    worked = schedule.cutting_minutes(cut_today.get(id) else 0, acres_per_hour)

    // Overtime doesn't delay tomorrow's start.
    done_at = today * minutes_per_day + min(worked, minutes_per_day)
    free_at = max(available_from * minutes_per_day, done_at)
    Rig { id, acres_per_hour, road_mph, point: place.point(), free_at }
  })
}

// The day of the farm's first cut, or else of its first visit.
fn arrival_at(farm: Farm, fields: [FieldForecast]) -> Arrival? {
  if farm.cuts().map(cut => cut.day).min() is some(day) { return Arrival { day, is_actual: true } }

  day = try fields.filter_map(field => field.visits.first()?.day).min()
  Arrival { day, is_actual: false }
}

// Returns a prediction for each of `farms`.
pub fn for_farms(state: State, farms: [Farm], today: Day) -> List<Prediction> {
  var jobs = jobs_for(state, farms, today)
  schedule.assign(edit jobs, rigs_for(state, farms, today))

  var predictions = List<Prediction>(), next_job = 0
  for farm in farms {
    var fields = List<FieldForecast>(), outlooks = List<Outlook>()
    for entry in farm.fields {
      job = jobs[next_job]
      next_job += 1
      outlooks.push(job.outlook)
      fields.push(FieldForecast.of(entry, job))
    }

    predictions.push(Prediction { arrival: arrival_at(farm, fields), fields, outlooks })
  }

  predictions
}
