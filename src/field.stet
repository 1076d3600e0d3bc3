// One planting of one field. The next season's crop is entered as another.
import ./calendar { GivenDate }
import ./code { Code }
import ./place { Place }

pub type FieldName = Text where 1 <= it.char_count() <= 200

pub data Field { name: FieldName, place: Place, variety_code: Code, planted_on: GivenDate }
