// The route that suggests a day for each of a member's visits. It saves nothing.
import json { Json }
import time { Date }
import server/http { Request }
import server/verbs { Verbs }
import ./access { Agronomist }
import ./accounts
import ./dates
import ./pending
import ./schedule
import ./state { State }
import ./viewpoint { Snapshot, Viewpoint }
import ./views { ListedVisit }

pub fn add_routes(edit router: http.Router<Text>) {
  // Choosing among 200,000 visits takes longer than a stream may usually compute without writing.
  router.with(http.Options { cpu: 10s }, group => group.stream("GET /members/:id/plan", show))
}

type DayCount = Int where 1 <= it <= 30

data Period is http.Query { days: DayCount = 14 }

data PlannedDay is Json { date: Date, room: Size, visits: List<ListedVisit> }

// A plan isn't paged, and its unplaced visits can come to hundreds of megabytes. So they're sent
// one by one, all from the state as it was when the plan was made.
fn show(by: Agronomist, edit out: http.Stream, request: Request, id: Str, period: Period) {
  (member, snapshot) = (accounts.id_meant_by(id, by.caller), Snapshot(by.caller))
  saved = snapshot.viewpoint()
  accounts.check_agronomist(saved.people, member)
  (planned, unplaced) = snapshot.read(request, viewpoint => {
    Viewpoint { state, today, .. } = viewpoint
    days = days_of(state, member, today, period.days)
    owed = pending.to_plan(state, member, today)
    filled = schedule.fill(owed.map(visit => visit.usable), days)
    shown = List.filled_by(days.size, day => PlannedDay {
      date: days[day].date,
      room: days[day].room,
      visits: filled.planned[day].map(at => {
        views.listed_visit(viewpoint, owed[at].field, owed[at].stage)
      }),
    })

    (json.encode(shown), filled.unplaced.map(at => owed[at]))
  })

  out.send_with(http.bytes(200, "application/json", []), to => {
    to.add(
      `{"is_updating":` + "{saved.state.is_updating()}" + `,"days":` + planned + `,"unplaced":[`
    )
    for at, visit in unplaced {
      if at > 0 { to.add(",") }
      to.add(json.encode(views.listed_visit(saved, visit.field, visit.stage)))
    }

    to.add("]}")
  })
}

fn days_of(state: State, member: Str, today: Date, count: DayCount) -> List<schedule.Day> {
  claim result.size == count and schedule.are_in_order(result)
  claim every at, day in result { day.date.day_number() == today.day_number() + at }

  own = state.calendar_of(member)
  made_today = state.promises.count_by(it => it.recorded, (member, today))
  List.filled_by(count, at => {
    date = dates.days_after(today, at)
    schedule.Day { date, room: own.room_on(date, made: if at == 0 { made_today } else { 0 }) }
  })
}
