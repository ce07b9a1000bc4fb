// What set off a revision, and the record of a window that it broke.
import ./calendar { date_of, Day }
import ./promise { Reason, Window }
import ./weather { Inches }

// Stations and machines are named as they were at the time.
pub type Trigger =
  | new_day
  | weather(station: Text, first: Day, last: Day, rain: Inches)
  | normals(station: Text)
  | machine_added(name: Text)
  | machine_changed(name: Text)
  | machine_retired(name: Text)
  | booking(farm_id: Text)
  | cut(farm_id: Text)
  | run(machine: Text)
  | storm(stations: Int, first: Day, last: Day, most_rain: Inches)

pub table Trigger.kind(self) -> Str {
  :new_day                                  => "new_day"
  :weather(..) or :storm(..) or :normals(_) => "weather"
  :machine_added(_) or :machine_changed(_) or :machine_retired(_) => "machine"
  :booking(_)                               => "booking"
  :cut(_)                                   => "cut"
  :run(_)                                   => "run"
}

fn dates(first: Day, last: Day) -> Text {
  if first == last { "{date_of(first)}" } else { "{date_of(first)} to {date_of(last)}" }
}

// `describe_farm` words a farm for the reader, who may not be allowed to know its name.
pub fn Trigger.describe(self, describe_farm: fn(Str) -> Text) -> Text {
  match self {
    :new_day => "A new day began, and work that wasn't recorded as cut was scheduled again."
    :weather(station, first, last, rain) => {
      "Weather was entered at {station} for {dates(first, last)}, with {rain} inches of rain."
    }
    :storm(stations, first, last, most_rain) => {
      "Weather was entered at {stations} stations for {dates(first, last)}, "
        + "with up to {most_rain} inches of rain."
    }
    :normals(station) => "The usual temperatures at {station} were changed."
    :machine_added(name) => "The machine {name} joined the crew."
    :machine_changed(name) => "The place, speed or availability of the machine {name} changed."
    :machine_retired(name) => "The machine {name} left the crew."
    :booking(farm_id) => "The booking for {describe_farm(farm_id)} changed."
    :cut(farm_id) => "The acres cut at {describe_farm(farm_id)} were updated."
    :run(machine) => "The run for the machine {machine} changed."
  }
}

// A revision that put a farm's arrival outside its promised window. `arrival` is none if the farm
// dropped off the schedule.
pub data Slip { at: Moment, promised: Window, arrival: Day?, trigger: Trigger, reason: Reason }
