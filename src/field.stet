// A field, and the account of its acres.
import server/store
import ./calendar { Day }
import ./crop { Maturity, Soil, Wheat }
import ./schedule { Acres, Area }

pub type SomeAcres = Acres where 0.1 <= it <= 10_000
pub type BushelsPerAcre = Int where 1 <= it <= 300

// What the farmer says is growing. `maturity` is for a variety that isn't like others of its kind.
pub data Planting {
  sown: Day,
  wheat: Wheat,
  maturity: Maturity?,
  soil: Soil,
  bushels_per_acre: BushelsPerAcre,
}

pub fn Planting.degree_days(self) -> Maturity { @maturity else @wheat.maturity }

// What one machine really cut on one day.
pub data Cut { id: Text, machine: Text, day: Day, acres: SomeAcres }

pub type Field {
  pub readonly id: Text,
  pub name: Text,
  pub readonly planting: Planting,
  pub readonly acres: SomeAcres,
  pub readonly cuts: List<Cut> = [],
  pub readonly remaining: Area,
}
  claim @cuts.sum(cut => cut.acres.units) + @remaining.units == @acres.units

pub Field is store.Row
pub Field is Equal

pub type Refusal = more_than_the_field | before_sowing | no_such_cut

pub fn Field.new(id: Str, name: Str, planting: Planting, acres: SomeAcres) -> Field {
  Field { id, name, planting, acres, remaining: acres }
}

pub fn Field.acres_cut(self) -> Acres {
  claim result + @remaining == @acres
  claim result.units == @cuts.sum(cut => cut.acres.units)

  @acres - @remaining
}

// Corrects the farmer's entry, unless that would contradict a cut.
pub fn Field.correct(edit self, planting: Planting, acres: SomeAcres) {
  claim @cuts == old @cuts
  claim if succeeds { @acres == acres and @planting == planting }

  if @cuts.any(cut => cut.day < planting.sown) { fail Refusal.before_sowing }
  @remaining = Area.of(acres - @acres_cut()) else fail Refusal.more_than_the_field
  @acres = acres
  @planting = planting
}

pub fn Field.add_cut(edit self, take cut: Cut) {
  claim succeeds == (cut.day >= @planting.sown and cut.acres <= old @remaining)
  claim @acres == old @acres
  claim @remaining == if succeeds { old @remaining - cut.acres } else { old @remaining }
  claim @cuts == if succeeds { old @cuts + [cut] } else { old @cuts }

  if cut.day < @planting.sown { fail Refusal.before_sowing }
  if cut.acres > @remaining { fail Refusal.more_than_the_field }
  @remaining -= cut.acres
  @cuts.push(cut)
}

pub fn Field.remove_cut(edit self, id: Str) {
  claim @acres == old @acres
  claim succeeds == (old @cuts).any(cut => cut.id == id)
  claim @cuts
    == if (old @cuts).find_where(cut => cut.id == id) is some(at) {
      (old @cuts).without(at)
    } else {
      old @cuts
    }

  at = @cuts.find_where(cut => cut.id == id) else fail Refusal.no_such_cut
  @remaining += @cuts.remove(at).acres
}
