// One planting of one field. The next season's crop is entered as another.
import time { Date }
import ./code { Code }
import ./dates { GivenDate }
import ./place { Place }
import ./variety { Stage, Variety }
import ./weather

pub type FieldName = Text where 1 <= it.char_count() <= 200

// `variety` is a copy of what the field's forecast is made from.
pub data Field {
  name: FieldName,
  place: Place,
  variety_code: Code,
  variety: Variety,
  planted_on: GivenDate,
  observed: Map<Text, Date> = Map(),  // the day each observed stage began, by its code
  corrections: Size = 0,
}

pub fn Field.observed_on(self, stage: Stage) -> Date? { @observed.get(stage.code) }

pub fn Field.season_ends(self) -> Date { dates.days_after(@planted_on, weather.season_days) }

// Whether the two differ in nothing that a forecast is made from.
pub fn Field.grows_like(self, other: Field) -> Bool {
  self == Field { ..other, name: @name, corrections: @corrections }
}

// Whether the observed stages follow each other, between planting and the end of the season.
pub fn Field.has_dates_in_order(self) -> Bool {
  claim if result {
    every later, stage in @variety.stages {
      every earlier in 0..later {
        if @observed_on(@variety.stages[earlier]) is some(first)
            and @observed_on(stage) is some(second) {
          first <= second
        }
      }
    }
  }

  var days: List<Date> = [@planted_on]
  days.extend(@variety.stages.filter_map(stage => @observed_on(stage)))
  days.push(@season_ends())
  proof observed_dates_keep_order(self, @variety.stages)
  spec seen = @variety.stages.filter_map(stage => @observed_on(stage))
  prove every at, date in seen { days[at + 1] == date }
  days.is_sorted()
}

proof fn observed_dates_keep_order(field: Field, stages: [Stage]) {
  spec days = stages.filter_map(stage => field.observed_on(stage))
  claim every stage in stages {
    if field.observed_on(stage) is some(seen) { days.has(seen) }
  }

  claim if every j in 0..days.size {
    every i in 0..j { days[i] <= days[j] }
  } {
    every later, stage in stages {
      every earlier in 0..later {
        if field.observed_on(stages[earlier]) is some(first)
            and field.observed_on(stage) is some(second) {
          first <= second
        }
      }
    }
  }

  if stages.size > 0 { observed_dates_keep_order(field, stages[..stages.size - 1]) }
}
