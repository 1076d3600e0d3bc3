// The routes with which growers enter their plantings.
import error
import format { Flat }
import json { Json }
import server/http { Created, Later, Reply, Request, Response, SignedIn }
import server/private_rows { Private }
import server/verbs { Verbs }
import ./access
import ./announcing
import ./assignments { Filter }
import ./code { Code }
import ./dates { GivenDate }
import ./field { Field, FieldName }
import ./paging { Listing, PageQuery }
import ./place { Place }
import ./state { database }
import ./viewpoint { Snapshot, Viewpoint }
import ./views { FieldView }

pub fn add_routes(edit router: http.Router<Text>) {
  router.read("GET /fields", list)
  router.write("POST /fields", create)
  router.read("GET /fields/:id", show)
  router.write("PATCH /fields/:id", correct)
  router.write("DELETE /fields/:id", remove)
}

data FieldQuery is http.Query { agronomist: Text? = none, page: Flat<PageQuery> }

fn list(caller: SignedIn<Text>, request: Request, query: FieldQuery) -> Listing<FieldView> {
  PageQuery { from, limit } = query.page.value
  filter = assignments.filter_for(query.agronomist, caller)
  Snapshot(caller).read(request, viewpoint => {
    stored = viewpoint.state.fields
    page = if viewpoint.viewer.only_grower() is some(grower) {
      own = stored.all_with_key(it => it.grower, grower)
      own.reversed().page(from, limit, (id, _) => item_for(viewpoint, filter, id))
    } else {
      stored.all().reversed().page(from, limit, (id, _) => item_for(viewpoint, filter, id))
    }

    paging.listing(page)
  })
}

fn item_for(viewpoint: Viewpoint, filter: Filter, id: Str) -> FieldView? {
  if filter.keeps(viewpoint.state, id) { views.field(viewpoint, id) } else { none }
}

fn show(caller: SignedIn<Text>, request: Request, id: Str) -> FieldView {
  Snapshot(caller).read(request, viewpoint => views.field(viewpoint, id))
}

data NewField is Json { name: FieldName, place: Place, variety: Code, planted_on: GivenDate }

fn create(caller: SignedIn<Text>, request: Request, body: Later<NewField>) -> Response {
  database.write(request, caller, (state, tx) => {
    viewer = access.writer_for(state, tx)
    new = body.read()
    variety =
      error.check_field("variety", state.varieties.get(new.variety), "isn't a known variety")
    if state.stations.size() == 0 {
      fail error.conflict("The office hasn't added a weather station yet.", code: "no_stations")
    }

    id = tx.new_id()
    planted = Field {
      name: new.name,
      place: new.place,
      variety_code: new.variety,
      variety,
      planted_on: new.planted_on,
    }

    state.fields.insert(id, Private(tx.user_id, planted))
    today = dates.date_at(tx.now)
    announcing.forecast_field(edit state, id, planted, :field_entered, today)
    viewpoint = Viewpoint { state, people: tx.members, viewer, today }
    Created(views.field(viewpoint, id)).respond()
  })
}

data Correction { name: FieldName?, place: Place?, planted_on: GivenDate? }
Correction is Json { null_is_none = false }

fn Correction.moves(self, field: Field) -> Bool {
  (@place is some(moved) and moved != field.place)
    or (@planted_on is some(date) and date != field.planted_on)
}

// Each move can add to a field's announcements, which are all kept. The office's aren't limited, so
// that a wrong field can always be put right.
const max_corrections = 100

fn correct(caller: SignedIn<Text>, request: Request, id: Str, body: Later<Correction>) -> Response {
  database.write(request, caller, (state, tx) => {
    (viewer, today) = (access.writer_for(state, tx), dates.date_at(tx.now))
    correction = body.read()
    found = access.find_field(state, viewer, id)
    counts = correction.moves(found) and not viewer.is_office()
    if counts and found.corrections >= max_corrections {
      fail error.conflict("This field has been corrected too often.", code: "too_many_corrections")
    }

    announcing.revise(edit state, id, found, :field_corrected, today, revised => {
      if correction.name is some(name) { revised.name = name }
      if correction.place is some(moved) { revised.place = moved }
      if correction.planted_on is some(date) { revised.planted_on = date }
      if counts { revised.corrections += 1 }
    })

    viewpoint = Viewpoint { state, people: tx.members, viewer, today }
    http.json_of(200, views.field(viewpoint, id))
  })
}

fn remove(caller: SignedIn<Text>, request: Request, id: Str) -> Response {
  database.write(request, caller, (state, tx) => {
    (viewer, today) = (access.writer_for(state, tx), dates.date_at(tx.now))
    found = access.find_field(state, viewer, id)
    promises = state.promises.all().under(id).values()
    was_visited = promises.any(promised => not promised.visits.is_empty())
    if was_visited and not viewer.is_office() {
      fail error.conflict("Only the office can remove a field that was visited.", code: "visited")
    }

    has_history =
      not found.observed.is_empty() or promises.any(promised => promised.has_history(today))
    if has_history and not viewer.is_office() {
      fail error.conflict(
        "Only the office can remove a field that was observed, or has a window that ran out.",
        code: "has_history",
      )
    }

    state.fields.remove(id)
    state.assignments.remove(id)
    state.forecasts.remove(id)
    _ = state.promises.remove_range(:under(id))
    http.empty(204)
  })
}
