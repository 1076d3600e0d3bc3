// The routes for visits.
import error
import format { Flat }
import json { Json }
import time { Date }
import server/http { Created, Reply, Request, Response, SignedIn, Staff }
import server/store { Page }
import server/verbs { Verbs }
import ./access { Agronomist }
import ./assignments { Filter }
import ./dates
import ./paging { PageQuery }
import ./pending
import ./promise { Visit }
import ./state { database, everyone }
import ./viewpoint { Snapshot, Viewpoint }
import ./views { ListedVisit }

pub fn add_routes(edit router: http.Router<Text>) {
  router.read("GET /visits", list)
  router.write("POST /fields/:id/stages/:code/visits", record)
  router.write("DELETE /fields/:id/stages/:code/visits/:date", remove)
}

// Every promised visit is in exactly one of these lists.
type Kind = pending | missed | on_time

data VisitQuery is http.Query {
  show: Kind = :pending,
  agronomist: Text? = none,
  page: Flat<PageQuery>,
}

data Agenda is Json { is_updating: Bool, items: List<ListedVisit>, next: Text? }

// Pending visits are ranked by how soon they close. The others are history, so the latest is first.
fn list(caller: SignedIn<Text>, request: Request, query: VisitQuery) -> Agenda {
  filter = assignments.filter_for(query.agronomist, caller)
  Snapshot(caller).read(request, viewpoint => {
    page = if query.show is :pending {
      pending.page(viewpoint, filter, query.page.value)
    } else {
      history(viewpoint, filter, query)
    }

    Agenda { is_updating: viewpoint.state.is_updating(), items: page.items, next: page.next }
  })
}

fn history(viewpoint: Viewpoint, filter: Filter, query: VisitQuery) -> Page<ListedVisit> {
  Viewpoint { state, viewer, today, .. } = viewpoint
  whose = viewer.only_grower() else everyone
  rows = if query.show is :missed {
    state.promises.all_by(it => it.not_kept).under(whose).before((whose, today))
  } else {
    state.promises.all_by(it => it.kept).under(whose)
  }

  PageQuery { from, limit } = query.page.value
  rows.reversed().page(from, limit, ((id, stage), promised) => {
    if not filter.keeps(state, id) { return none }
    if (promised.status(today) is :missed) != (query.show is :missed) { return none }
    some(views.listed_visit(viewpoint, id, stage))
  })
}

data NewVisit is Json { date: Date }
data Recorded is Json { is_updating: Bool, listed: Flat<ListedVisit> }

// A visit outside every window is recorded too, since it explains why the stage was missed.
fn record(by: Agronomist, request: Request, id: Str, code: Str, new: NewVisit) -> Response {
  database.write(request, by.caller, (state, tx) => {
    (viewer, today) = (access.writer_for(state, tx), dates.date_at(tx.now))
    field = access.find_field(state, viewer, id)
    var promised = error.found(state.promises.get((id, code)))
    error.check(new.date <= today, "A visit can't be in the future.", code: "future_date")
    error.check(
      field.planted_on <= new.date <= field.season_ends() or promised.covers(new.date),
      "A visit must be within two years after planting.",
      code: "out_of_season",
    )

    if promised.visits.any(visit => visit.date == new.date) {
      fail error.conflict("That day's visit is already recorded.", code: "already_recorded")
    }

    promised.visits.push(Visit { date: new.date, recorded_by: tx.user_id })
    state.promises.put((id, code), promised)
    viewpoint = Viewpoint { state, people: tx.members, viewer, today }
    listed = views.listed_visit(viewpoint, id, code)
    Created(Recorded { is_updating: state.is_updating(), listed: Flat(listed) }).respond()
  })
}

// This is for a visit that was recorded by mistake.
fn remove(caller: Staff<Text>, request: Request, id: Str, code: Str, date: Date) -> Response {
  database.write(request, caller, (state, _) => {
    var promised = error.found(state.promises.get((id, code)))
    at = error.found(promised.visits.find_where(visit => visit.date == date))
    _ = promised.visits.remove(at)
    state.promises.put((id, code), promised)
    http.empty(204)
  })
}
