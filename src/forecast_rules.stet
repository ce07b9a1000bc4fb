// What has to be true of a farm's forecast, in terms of what was entered. Only claims use this
// module.
import time
import ./calendar { Day }
import ./crop { Maturity, Outlook }
import ./field { Cut, Field, Planting }
import ./forecast { FieldForecast, Prediction }
import ./itinerary { Site }
import ./promise { Arrival }
import ./schedule { Rig }
import ./state { Farm, Machine, Run, State, Station }
import ./weather { Conditions, Normals, Reading }
import ./loss
import ./track_rules

// All that the boss has entered about the weather.
pub spec data Climate { stations: SpecMap<Text, Station>, readings: SpecMap<(Text, Day), Reading> }

pub spec fn climate_in(state: State) -> Climate {
  Climate { stations: state.stations.contents(), readings: state.readings.contents() }
}

// A station's weather on each day from `first` until two years from today.
pub spec fn weather_from(
  readings: SpecMap<(Text, Day), Reading>,
  station: Text,
  normals: Normals,
  first: Int,
  today: Int,
) -> [Conditions] {
  range_list(first, today + 730).map(number => {
    if Day.of(number) is some(day) {
      weather.conditions_on(day, readings.get((station, day)), normals)
    } else {
      Conditions { warmth: 0, rain: 0 }
    }
  })
}

spec fn maturity_of(planting: Planting) -> Maturity {
  if planting.maturity is some(own) { return own }
  match planting.wheat {
    :winter => 4_200
    :spring => 3_300
  }
}

// The days before January 1, for winter wheat that's sown from July through December.
spec fn autumn_of(planting: Planting) -> Int {
  sown = time.Date.from_day_number(planting.sown)
  last_day = time.Date { year: sown.year, month: 12, day: 31 }.day_number()
  if planting.wheat is :winter and 7 <= sown.month <= 12 { last_day + 1 - planting.sown } else { 0 }
}

// The outlook is the one for this crop and soil, at the farm's own station, since its own sowing.
pub spec fn is_outlook_for(
  outlook: Outlook,
  climate: Climate,
  station: Text,
  planting: Planting,
  today: Int,
) -> Bool {
  normals = climate.stations.get(station)?.normals else return false
  days = weather_from(climate.readings, station, normals, planting.sown, today)
  crop.is_ripening_day(
    outlook.ripe_on,
    planting.sown,
    days,
    maturity_of(planting),
    autumn_of(planting),
  )
    and every day: Int {
      crop.is_ripe_and_dry(outlook, day) == crop.is_fit_to_cut(
        days,
        maturity_of(planting),
        autumn_of(planting),
        planting.soil,
        day - planting.sown,
      )
    }
}

// The day is today or later, and the crop is ripe and dry on it.
pub spec fn may_cut_on(
  day: Int,
  climate: Climate,
  station: Text,
  planting: Planting,
  today: Int,
) -> Bool {
  normals = climate.stations.get(station)?.normals else return false
  days = weather_from(climate.readings, station, normals, planting.sown, today)
  today <= day
    and crop.is_fit_to_cut(
      days,
      maturity_of(planting),
      autumn_of(planting),
      planting.soil,
      day - planting.sown,
    )
}

// Each visit is today or later, on a day when this field is ripe and dry.
pub spec fn waits_for_crop(
  expected: FieldForecast,
  climate: Climate,
  station: Text,
  planting: Planting,
  today: Int,
) -> Bool {
  normals = climate.stations.get(station)?.normals else return false
  days = weather_from(climate.readings, station, normals, planting.sown, today)
  crop.is_ripening_day(
    expected.ripe_on,
    planting.sown,
    days,
    maturity_of(planting),
    autumn_of(planting),
  ) and every visit in expected.visits { may_cut_on(visit.day, climate, station, planting, today) }
}

// It's this field's forecast, and each remaining acre is either planned once or unscheduled.
pub spec fn accounts_for(expected: FieldForecast, entry: Field) -> Bool {
  expected.id == entry.id
    and expected.visits.sum(visit => visit.acres.units) + expected.unscheduled.units
      == entry.remaining.units
}

// The field is done on the day of its last cut or visit, and loses what that timing costs.
spec fn counts_the_cost(expected: FieldForecast, entry: Field) -> Bool {
  days = entry.cuts.map(cut => cut.day) + expected.visits.map(visit => visit.day)
  is_last_day = if expected.done_on is some(last) {
    expected.unscheduled == 0 and days.has(last) and every day in days { day <= last }
  } else {
    expected.unscheduled > 0
  }

  is_last_day
    and expected.whole_crop.units == entry.acres.units * entry.planting.bushels_per_acre
    and loss.is_estimate(
      expected.loss, entry, expected.ripe_on, expected.visits, expected.unscheduled,
    )
}

// There's a forecast for each of the farm's fields, in the same order, and it's right for that
// field.
pub spec fn suit_fields(fields: [FieldForecast], climate: Climate, farm: Farm, today: Int) -> Bool {
  fields.size == farm.fields.size and every at, entry in farm.fields {
    accounts_for(fields[at], entry)
      and counts_the_cost(fields[at], entry)
      and waits_for_crop(fields[at], climate, farm.station, entry.planting, today)
  }
}

pub spec fn are_outlooks_for(
  outlooks: [Outlook],
  climate: Climate,
  farm: Farm,
  today: Int,
) -> Bool {
  outlooks.size == farm.fields.size and every at, entry in farm.fields {
    is_outlook_for(outlooks[at], climate, farm.station, entry.planting, today)
  }
}

// The arrival is the farm's earliest cut, or else its earliest visit, or else none.
pub spec fn is_arrival_at(arrival: Arrival?, farm: Farm, fields: [FieldForecast]) -> Bool {
  has_cuts = any entry in farm.fields { entry.cuts.size > 0 }
  first = arrival
    else return not has_cuts and every expected in fields { expected.visits.size == 0 }
  if first.is_actual {
    (any entry in farm.fields {
      any cut in entry.cuts { cut.day == first.day }
    })
      and every entry in farm.fields {
        every cut in entry.cuts { first.day <= cut.day }
      }
  } else {
    not has_cuts
      and (any expected in fields {
        any visit in expected.visits { visit.day == first.day }
      })
      and every expected in fields {
        every visit in expected.visits { first.day <= visit.day }
      }
  }
}

pub spec fn is_prediction_for(
  predicted: Prediction,
  climate: Climate,
  farm: Farm,
  today: Int,
) -> Bool {
  suit_fields(predicted.fields, climate, farm, today)
    and are_outlooks_for(predicted.outlooks, climate, farm, today)
    and is_arrival_at(predicted.arrival, farm, predicted.fields)
}

// The tenths of an acre that one machine cut on one day.
pub spec fn cut_among(cuts: [Cut], machine: Text, day: Int) -> Int {
  claim result >= 0

  cuts.sum(cut => if cut.machine == machine and cut.day == day { cut.acres.units } else { 0 })
}

pub spec fn cut_in_fields(fields: [Field], machine: Text, day: Int) -> Int {
  claim result >= 0

  fields.sum(entry => cut_among(entry.cuts, machine, day))
}

pub spec fn cut_on_farms(farms: [Farm], machine: Text, day: Int) -> Int {
  claim result >= 0

  farms.sum(farm => cut_in_fields(farm.fields, machine, day))
}

// These are the stored machines, each where it was last known to be. One is free as soon as it's
// back in service, has spent as much of today's ten hours as today's cuts took, and has had time
// for all that's on its track.
pub spec fn is_crew(rigs: [Rig], machines: [(Text, Machine)], farms: [Farm], today: Int) -> Bool {
  rigs.size == machines.size and every at, rig in rigs {
    (id, machine) = machines[at]
    worked = min((cut_on_farms(farms, id, today) * 60).ceil_div(machine.acres_per_hour.units), 600)
    rig.id == id
      and rig.acres_per_hour == machine.acres_per_hour
      and rig.road_mph == machine.road_mph
      and identical(rig.point, machine.track.place().point())
      and every time: Int {
        (rig.free_at <= time)
          == (max(machine.available_from * 600, today * 600 + worked) <= time
            and track_rules.is_done_by(
              machine.track, machine.track.sightings.size, machine.acres_per_hour, machine.road_mph,
              time,
            ))
      }
  }
}

// Every field's place and visits. `planned` has the forecasts for each farm's fields.
pub spec fn sites_on(farms: [Farm], planned: [List<FieldForecast>]) -> [Site] {
  farm = farms.last() else return []
  fields = planned.last() else return []
  sites_on(farms[..farms.size - 1], planned[..planned.size - 1])
    + fields.map(expected => Site { point: farm.place.point(), visits: expected.visits })
}

// Rule 5, for these machines as they stand today.
pub spec fn can_be_driven(
  planned: [List<FieldForecast>],
  farms: [Farm],
  machines: [(Text, Machine)],
  today: Int,
) -> Bool {
  sites = sites_on(farms, planned)
  itinerary.has_no_overlap(sites) and any rigs: List<Rig> {
    is_crew(rigs, machines, farms, today) and itinerary.is_drivable(sites, rigs)
  }
}

// By this time, the run's last day is over, or all the acres that remain on its farms have been
// cut. `ids` has each farm's id.
pub spec fn has_ended(run: Run, ids: [Text], planned: [List<FieldForecast>], time: Int) -> Bool {
  (run.through + 1) * 600 <= time or every at, fields in planned {
    if ids.get(at) is some(id) and run.farms.has(id) {
      every expected in fields {
        expected.unscheduled == 0
          and every visit in expected.visits { itinerary.end_of(visit) <= time }
      }
    }
  }
}

// Rule 9. A machine sets out for a farm that's off its run only once the run has ended.
pub spec fn keep_to_runs(
  planned: [List<FieldForecast>],
  ids: [Text],
  machines: [(Text, Machine)],
) -> Bool {
  ids.size == planned.size and every (id, machine) in machines {
    if machine.run is some(run) {
      every at, fields in planned {
        every expected in fields {
          every visit in expected.visits {
            if visit.machine == id and not run.farms.has(ids[at]) {
              has_ended(run, ids, planned, itinerary.departure_of(visit))
            }
          }
        }
      }
    }
  }
}

// The index of this farm's first field, in a list of all farms' fields.
pub spec fn first_field(farms: [Farm], at: Int) -> Int {
  if 0 <= at <= farms.size { farms[..at].sum(farm => farm.fields.size) } else { 0 }
}
