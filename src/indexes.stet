// The keys by which stored rows can be found, besides their own.
part of state

pub data FieldIndexes { grower: store.Index<Text>, variety: store.Index<Text> }

pub FieldIndexes is store.Indexes<Text, Private<Field>> {
  fn add_keys(edit self, _id: Text, stored: Private<Field>) {
    @grower.add(stored.owner)
    @variety.add(stored.read_for_index(@variety).variety_code)
  }
}

pub data AssignmentIndexes { agronomist: store.Index<Text> }

pub AssignmentIndexes is store.Indexes<Text, Text> {
  fn add_keys(edit self, _field: Text, member: Text) { @agronomist.add(member) }
}

// Promises by the day that they close or by their deadlines, once under their grower and once under
// `everyone`. `recorded` has them by each visit's recorder and date.
pub data PromiseIndexes {
  kept: store.Index<(Text, Date)>,
  not_kept: store.Index<(Text, Date)>,
  deadlines: store.Index<(Text, Date)>,
  recorded: store.Index<(Text, Date)>,
}

pub const everyone: Str = ""

pub PromiseIndexes is store.Indexes<(Text, Text), Promise> {
  fn add_keys(edit self, _key: (Text, Text), promised: Promise) {
    for visit in promised.visits { @recorded.add((visit.recorded_by, visit.date)) }
    is_kept = promised.is_kept()
    for whose in [everyone, promised.grower[..]] {
      if is_kept {
        @kept.add((whose, promised.closes()))
      } else {
        @not_kept.add((whose, promised.closes()))
        for day in promised.deadlines() { @deadlines.add((whose, day)) }
      }
    }
  }
}

pub data SweepIndexes { due: store.Due }

pub SweepIndexes is store.Indexes<Text, Sweep> {
  fn add_keys(edit self, _key: Text, sweep: Sweep) { @due.add(sweep.due) }
}
