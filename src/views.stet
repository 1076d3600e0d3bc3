// Fields and visits as replies show them.
import format { Flat }
import json { Json }
import time { Date }
import server/members { Members }
import ./access
import ./forecast { Forecast }
import ./missed { Explanation }
import ./place { Place }
import ./promise { Announcement, Promise, Status, Visit, Window }
import ./viewpoint { Viewpoint }

pub data FieldPeople { grower: Text, grower_name: Text, agronomist: Text?, agronomist_name: Text? }

fn people_of(viewpoint: Viewpoint, id: Str) -> FieldPeople {
  Viewpoint { state, people, .. } = viewpoint
  (grower, agronomist) = (state.grower_of(id), state.assignments.get(id))
  FieldPeople {
    grower,
    grower_name: name_of(people, grower),
    agronomist,
    agronomist_name: agronomist.map(member => name_of(people, member)),
  }
}

fn name_of(people: Members, id: Str) -> Text {
  people.get(id)?.name else panic("a member is never removed")
}

pub data FieldView {
  id: Text,
  people: Flat<FieldPeople>,
  name: Text,
  place: Place,
  variety: Text,
  planted_on: Date,
  is_updating: Bool,
  stages: List<StageView>,
}

pub FieldView is Json

pub data StageView {
  code: Text,
  reached_on: Date?,
  is_observed: Bool,
  is_estimate: Bool,
  counted_from: Text?,
  visit: VisitView?,
}

pub data VisitView {
  status: Status,
  window: Window?,
  is_estimate: Bool,
  missed: Explanation?,
  made: List<Visit>,
  announced: List<Announcement>,
}

pub fn field(viewpoint: Viewpoint, id: Str) -> FieldView {
  // Each stage is shown with the date of its saved forecast, and with its mark.
  claim if succeeds {
    viewpoint.state.forecasts.row(id) is some(saved) and every at, stage in result.stages {
      at < saved.size
        and stage.reached_on == saved[at].reached?.on
        and stage.is_estimate != (saved[at].reached?.is_estimate == false)
    }
  }

  Viewpoint { state, viewer, today, .. } = viewpoint
  found = access.find_field(state, viewer, id)
  forecasts = state.forecasts.get(id) else panic("a field is forecast as it's entered")
  stages = List.filled_by(found.variety.stages.size, at => {
    stage = found.variety.stages[at]
    reached = forecasts[at].reached
    StageView {
      code: stage.code,
      reached_on: reached?.on,
      is_observed: found.observed.has(stage.code),
      is_estimate: reached?.is_estimate else true,
      counted_from: reached?.counted_from,
      visit: state.promises.read(
        (id, stage.code),
        promised => visit(promised, forecasts[at], today),
      ),
    }
  })

  FieldView {
    id,
    people: Flat(people_of(viewpoint, id)),
    name: found.name,
    place: found.place,
    variety: found.variety_code,
    planted_on: found.planted_on,
    is_updating: state.is_updating(),
    stages,
  }
}

pub data ListedVisit {
  field: Text,
  field_name: Text,
  people: Flat<FieldPeople>,
  place: Place,
  stage: Text,
  visit: VisitView,
}

pub ListedVisit is Json

pub fn listed_visit(viewpoint: Viewpoint, id: Str, stage: Str) -> ListedVisit {
  Viewpoint { state, viewer, today, .. } = viewpoint
  found = access.find_field(state, viewer, id)
  at = found.variety.find_stage(stage) else panic("a promise is for one of its field's stages")
  expected =
    state.forecasts.read(id, all => copy all[at]) else panic("a field is forecast as it's entered")
  shown = state.promises.read((id, stage), promised => visit(promised, expected, today))
    else panic("the caller has found this promise")
  ListedVisit {
    field: id,
    field_name: found.name,
    people: Flat(people_of(viewpoint, id)),
    place: found.place,
    stage,
    visit: shown,
  }
}

fn visit(promised: Promise, expected: Forecast, today: Date) -> VisitView {
  claim result.status == promised.status(today) and result.window == promised.window
  claim (result.missed is not none) == (result.status is :missed)

  // A window is an estimate unless both of its ends are known not to be.
  claim result.is_estimate
    != (expected.reached?.is_estimate == false and expected.closes?.is_estimate == false)

  VisitView {
    status: promised.status(today),
    window: promised.window,
    is_estimate: (expected.reached?.is_estimate else true)
      or (expected.closes?.is_estimate else true),
    missed: missed.explain(promised, today),
    made: promised.visits,
    announced: promised.announcements,
  }
}
