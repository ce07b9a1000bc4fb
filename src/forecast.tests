// Checks drawn crops against a slow model that walks the calendar, as README.md describes.
import time
import ./crop { Maturity, Soil, Wheat }
import ./field { Planting }
import ./roads { Place }
import ./state { Station }
import ./weather { Fahrenheit, Reading }

const today = time.Date { year: 2027, month: 7, day: 1 }.day_number()

type DaysFromToday = Int where -366 <= it <= 366
type Usual = Fahrenheit where 30 <= it <= 90

fn predicted(planting: Planting, state: State) -> Outlook {
  farm = Farm {
    name: "Home",
    station: "vernon",
    place: Place { latitude: 34, longitude: -99 },
    fields: [Field("north", "North", planting, 100)],
  }

  for_farms(
    state,
    [Booking { id: "home", owner: "ann", farm, promised: none }],
    today,
  )[0].outlooks[0]
}

fn state_with(normals: [Usual; 12]) -> State {
  var state = State {}
  state.stations.put("vernon", Station {
    name: "Vernon",
    normals: List.filled_by(12, at => normals[at]),
  })

  state
}

fn ripe_on(planting: Planting, normals: [Usual; 12]) -> Int? {
  sown = time.Date.from_day_number(planting.sown)
  needed = planting.maturity else if planting.wheat is :winter { 4_200 } else { 3_300 }
  var in_first_year = 0, later = 0
  for day in planting.sown..today + 730 {
    date = time.Date.from_day_number(day)
    warmth = normals[date.month - 1].clamp(32, 86) - 32
    if date.year == sown.year { in_first_year += warmth } else { later += warmth }
    if planting.wheat is :winter and sown.month >= 7 { in_first_year = min(in_first_year, 1_200) }
    if (in_first_year + later) * 10 >= needed.units { return day + 1 }
  }

  none
}

test "a crop ripens when the slow model says, whenever it's sown" (
  offset: DaysFromToday,
  wheat: Wheat,
  maturity: Maturity?,
  normals: [Usual; 12],
) {
  planting = Planting { sown: today + offset, wheat, maturity, soil: :loam, bushels_per_acre: 40 }
  expect predicted(planting, state_with(normals)).ripe_on == ripe_on(planting, normals)
}

test "a crop ripens when the slow model says, at the edges of the season and of the limit" {
  // These are June 30, July 1, December 31 and January 1.
  sown = today + each(-1, 0, 183, 184)
  maturity: Maturity = each(1_000, 1_200, 1_200.1, 4_200)
  planting = Planting { sown, wheat: each(Wheat.all), maturity, soil: :loam, bushels_per_acre: 40 }
  expect predicted(planting, state_with([70; 12])).ripe_on == ripe_on(planting, [70; 12])
}

test "a field dries the same, whichever wheat is in it" (
  offset: DaysFromToday,
  soil: Soil,
  normals: [Usual; 12],
) {
  var state = state_with(normals)
  for day in today - 366..today + 366 by 9 {
    state.readings.put(("vernon", day), Reading { low: 60, high: 80, rain: 1.5 })
  }

  winter = Planting {
    sown: today + offset,
    wheat: :winter,
    maturity: none,
    soil,
    bushels_per_acre: 40,
  }

  expect predicted(winter, state).wet == predicted(Planting { ..winter, wheat: :spring }, state).wet
}
