// One planting of one field. The next season's crop is entered as another.
import ./calendar { GivenDate }
import ./code { Code }
import ./place { Place }
import ./variety { Variety }

pub type FieldName = Text where 1 <= it.char_count() <= 200

// `variety` is a copy of what the field's forecast is made from.
pub data Field {
  name: FieldName,
  place: Place,
  variety_code: Code,
  variety: Variety,
  planted_on: GivenDate,
}
