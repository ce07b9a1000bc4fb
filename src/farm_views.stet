// A farm's record, as its farmer and the boss are sent it.
import error
import json { Json }
import time
import server/members { Members }
import server/private_rows { Private }
import server/store
import ./access { Viewer }
import ./calendar { date_of }
import ./cause { Slip }
import ./crop { Maturity, Soil, Wheat }
import ./field { Cut, Field }
import ./forecast { FieldForecast, Forecast }
import ./forecast_rules { Climate }
import ./promise { Reason, Window }
import ./record_rules { inside }
import ./roads { Place }
import ./schedule { Acres }
import ./state { Farm, State }

pub data CutView { id: Text, date: time.Date, machine: Text, acres: Acres }
pub CutView is Json

pub fn CutView.of(cut: Cut) -> CutView {
  CutView { id: cut.id, date: date_of(cut.day), machine: cut.machine, acres: cut.acres }
}

pub data WorkView { date: time.Date, machine: Text, acres: Acres }

pub data FieldView {
  id: Text,
  name: Text,
  sown: time.Date,
  wheat: Wheat,
  soil: Soil,
  bushels_per_acre: Int,
  degree_days: Maturity,
  acres: Acres,
  acres_cut: Acres,
  acres_remaining: Acres,
  acres_unscheduled: Acres,
  ripe_on: time.Date?,
  cuts: List<CutView>,
  planned: List<WorkView>,
}

pub FieldView is Json { writes_null = true }

fn FieldView.of(entry: Field, expected: FieldForecast) -> FieldView {
  claim result.acres_cut + result.acres_remaining == result.acres and result.acres == entry.acres
  claim result.acres_cut.units == entry.cuts.sum(cut => cut.acres.units)
  claim result.id == entry.id and result.acres_unscheduled == expected.unscheduled
  claim result.planned.size == expected.visits.size
  claim every at, work in result.planned {
    work.date.day_number() == expected.visits[at].day
      and work.machine == expected.visits[at].machine
      and work.acres == expected.visits[at].acres
  }

  FieldView {
    id: entry.id,
    name: entry.name,
    sown: date_of(entry.planting.sown),
    wheat: entry.planting.wheat,
    soil: entry.planting.soil,
    bushels_per_acre: entry.planting.bushels_per_acre,
    degree_days: entry.planting.degree_days(),
    acres: entry.acres,
    acres_cut: entry.acres_cut(),
    acres_remaining: entry.remaining,
    acres_unscheduled: expected.unscheduled,
    ripe_on: expected.ripe_on.map(day => date_of(day)),
    cuts: entry.cuts.map(cut => CutView.of(cut)),
    planned: expected.visits.map(visit => {
      WorkView { date: date_of(visit.day), machine: visit.machine, acres: visit.acres }
    }),
  }
}

// Rules 1 and 2, of a field as its farmer is shown it.
spec fn is_true_of(
  view: FieldView,
  entry: Field,
  climate: Climate,
  station: Text,
  today: Int,
) -> Bool {
  view.id == entry.id
    and view.acres == entry.acres
    and view.acres_cut.units == entry.cuts.sum(cut => cut.acres.units)
    and view.acres_cut.units + view.acres_remaining.units == view.acres.units
    and view.planned.sum(work => work.acres.units) + view.acres_unscheduled.units
      == view.acres_remaining.units
    and every work in view.planned {
      forecast_rules.may_cut_on(work.date.day_number(), climate, station, entry.planting, today)
    }
}

pub data WindowView { first: time.Date, last: time.Date }

pub fn WindowView.of(window: Window) -> WindowView {
  WindowView { first: date_of(window.first), last: date_of(window.last) }
}

pub data SlipView {
  at: Moment,
  promised: WindowView,
  arrival: time.Date?,
  trigger: Text,
  reason: Reason,
  cause: Text,
}

pub SlipView is Json { writes_null = true }

fn SlipView.of(slip: Slip, farm_id: Str) -> SlipView {
  claim result.at == slip.at and result.reason == slip.reason
  claim result.promised.first.day_number() == slip.promised.first
    and result.promised.last.day_number() == slip.promised.last

  happened = slip.trigger.describe(id => if id == farm_id { "this farm" } else { "another farm" })
  SlipView {
    at: slip.at,
    promised: WindowView.of(slip.promised),
    arrival: slip.arrival.map(day => date_of(day)),
    trigger: slip.trigger.kind(),
    reason: slip.reason,
    cause: "{happened} {slip.reason.text}",
  }
}

// A slip reads the same, whichever other farm set it off.
pub proof fn a_slip_names_no_other_farm(slip: Slip, farm_id: Text, one: Text, another: Text) {
  require one != farm_id, another != farm_id
  claim SlipView.of(Slip { ..slip, trigger: :booking(one) }, farm_id)
    == SlipView.of(Slip { ..slip, trigger: :booking(another) }, farm_id)
  claim SlipView.of(Slip { ..slip, trigger: :cut(one) }, farm_id)
    == SlipView.of(Slip { ..slip, trigger: :cut(another) }, farm_id)
}

pub data FarmView {
  id: Text,
  name: Text,
  farmer: Text,
  station: Text,
  place: Place,
  arrival: time.Date?,
  has_arrived: Bool,
  window: WindowView?,
  fields: List<FieldView>,
  slips: List<SlipView>,
  slips_next: Text?,
}

pub FarmView is Json { writes_null = true }

const slips_per_page = 20

pub fn farm_view(
  state: State,
  accounts: Members,
  viewer: Viewer,
  id: Str,
  slips_from: Str = "",
) -> FarmView {
  // `State.rules` proves that the saved data is always up to date.
  claim if succeeds and record_rules.is_up_to_date(state) {
    state.farms.row(id) is some(stored)
      and state.revised_on is some(today)
      and result.fields.size == inside(stored).fields.size
      and every at, entry in inside(stored).fields {
        is_true_of(
          result.fields[at],
          entry,
          forecast_rules.climate_in(state),
          inside(stored).station,
          today,
        )
      }
  }

  // The arrival and the window are the saved ones.
  claim if succeeds {
    state.forecasts.row(id) is some(row)
      and result.arrival?.day_number() == inside(row).arrival?.day
      and result.window?.first.day_number() == inside(row).window?.first
      and result.window?.last.day_number() == inside(row).window?.last
  }

  (farm, expected) = (viewer.farm(state, id), viewer.forecast(state, id))
  farmer = accounts.get(error.found(state.farms.get(id)).owner) else panic("no account is removed")
  FarmView.of(id, farm, farmer.name, expected, state.slips, viewer, slips_from)
}

// This isn't given the other farms or their forecasts, which privacy.stet's proof relies on.
fn FarmView.of(
  id: Str,
  farm: Farm,
  farmer: Str,
  expected: Forecast,
  all_slips: store.Table<(Text, Int), Private<Slip>>,
  viewer: Viewer,
  slips_from: Str,
) -> FarmView {
  slips = all_slips.all()
    .under(id)
    .reversed()
    .page(slips_from, slips_per_page, (_, stored) => { SlipView.of(try viewer.open(stored), id) })

  FarmView {
    id,
    name: farm.name,
    farmer,
    station: farm.station,
    place: farm.place,
    arrival: expected.arrival.map(arrival => date_of(arrival.day)),
    has_arrived: expected.arrival?.is_actual == true,
    window: expected.window.map(window => WindowView.of(window)),
    fields: List.filled_by(
      farm.fields.size,
      at => FieldView.of(farm.fields[at], expected.fields[at]),
    ),
    slips: slips.items,
    slips_next: slips.next,
  }
}

pub fn field_view(
  state: State,
  accounts: Members,
  viewer: Viewer,
  id: Str,
  field_id: Str,
) -> FieldView {
  error.found(
    farm_view(state, accounts, viewer, id).fields.first_where(view => view.id == field_id)
  )
}
