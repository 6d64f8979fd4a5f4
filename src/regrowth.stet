// How open a cell is, as the forest grows back after each thing that cleared it.
import error
import json { Json }

pub type Kind = harvest | road | fire
pub Kind is Json

pub type Hundredths = Decimal(2)
pub type Percent = Hundredths where 0 <= it <= 100

// Areas are counted exactly, in parts of a cell. One part is 0.01%, which is the unit of a Percent.
pub const whole_cell = 10_000

pub type Year = Int where 1 <= it <= 9999

// How much of a cell is open in the year of a disturbance, and in each year after it. The last
// entry holds from then on.
pub type Curve = List<Percent>
  where 1 <= it.size <= 300, "must have 1 to 300 entries",
    every later in 0..it.size {
      every earlier in 0..later { it[later] <= it[earlier] }
    }, "must never rise"

pub data Tables is Json { harvest: Curve, road: Curve, fire: Curve }

// What applies until the ecologists supply their tables.
pub const no_regrowth = Tables { harvest: [100], road: [100], fire: [100] }

// One disturbance of one cell.
pub data Mark { kind: Kind, year: Year }

fn Tables.curve(self, kind: Kind) -> [Percent] {
  claim if kind is :harvest { result == @harvest }
  claim if kind is :road { result == @road }
  claim if kind is :fire { result == @fire }

  match kind {
    :harvest => @harvest
    :road => @road
    :fire => @fire
  }
}

// Whether one of these could have been written in fractions, which never go above 1.
pub fn Tables.may_be_fractions(self) -> Bool {
  not (@harvest.any(entry => entry > 1)
    and @road.any(entry => entry > 1)
    and @fire.any(entry => entry > 1))
}

// Fails with 400 unless each table begins above 1%.
pub fn Tables.check_in_percents(self) {
  claim succeeds == not @may_be_fractions()

  for kind in Kind.all {
    error.check(
      @curve(kind)[0] > 1,
      "the {kind} table must begin above 1, since entries are percents, with 100 for fully open",
    )
  }
}

// Returns the parts of a cell that this disturbance alone leaves open in `year`.
pub fn Tables.open_parts(self, mark: Mark, year: Year) -> Int {
  claim 0 <= result <= whole_cell
  claim if year < mark.year { result == 0 }
  claim every age, entry in @curve(mark.kind) {
    if year == mark.year + age { result == entry.units }
  }

  claim if year >= mark.year + @curve(mark.kind).size { @curve(mark.kind).last()?.units == result }

  if year < mark.year { return 0 }
  curve = @curve(mark.kind)
  curve[min(year - mark.year, curve.size - 1)].units
}

// Whether this disturbance leaves anything open in `from` or a later year.
pub fn Tables.still_counts(self, mark: Mark, from: Year) -> Bool {
  claim result == any year: Year { year >= from and @open_parts(mark, year) > 0 }

  @open_parts(mark, max(mark.year, from)) > 0
}
