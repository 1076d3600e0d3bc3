// The route that suggests a day for each of a member's visits. It saves nothing.
import error
import json { Json }
import time { Date }
import server/http { Request }
import server/verbs { Verbs }
import ./access { Agronomist }
import ./accounts
import ./dates
import ./pending { Rank }
import ./schedule
import ./state { State }
import ./viewpoint { Snapshot, Viewpoint }
import ./views { ListedVisit }

pub fn add_routes(edit router: http.Router<Text>) {
  // Choosing among 200,000 visits takes longer than a stream may usually compute without writing.
  router.with(http.Options { cpu: 10s }, group => group.stream("GET /members/:id/plan", show))
}

type DayCount = Int where 1 <= it <= 30

data Period is http.Query { days: DayCount = 14 }

data PlannedDay is Json { date: Date, room: Size, visits: List<ListedVisit> }

// A plan isn't paged, and the views of its unplaced visits can come to hundreds of megabytes. So
// each of those is only made as it's sent.
data Plan { days: List<PlannedDay>, unplaced: List<Rank> }

fn show(by: Agronomist, edit out: http.Stream, request: Request, id: Str, period: Period) {
  (member, snapshot) = (accounts.id_meant_by(id, by.caller), Snapshot(by.caller))
  accounts.check_agronomist(snapshot.viewpoint().people, member)
  plan = snapshot.read(request, viewpoint => plan_for(viewpoint, member, period.days))
  send(edit out, snapshot.viewpoint(), plan)
}

fn plan_for(viewpoint: Viewpoint, member: Str, count: DayCount) -> Plan {
  Viewpoint { state, today, .. } = viewpoint
  days = days_of(state, member, today, count)
  owed = pending.to_plan(state, member, today)
  filled = schedule.fill(owed.map(visit => visit.usable), days)
  Plan {
    days: List.filled_by(days.size, day => PlannedDay {
      date: days[day].date,
      room: days[day].room,
      visits: filled.planned[day].map(at => owed[at].rank.visit(viewpoint)),
    }),
    unplaced: filled.unplaced.map(at => owed[at].rank),
  }
}

fn days_of(state: State, member: Str, today: Date, count: DayCount) -> List<schedule.Day> {
  claim result.size == count and schedule.are_in_order(result)
  claim every at, day in result { day.date.day_number() == today.day_number() + at }

  own = state.calendar_of(member)
  made_today = state.promises.count_by(it => it.recorded, (member, today))
  List.filled_by(count, at => {
    date = dates.days_after(today, at)
    schedule.Day { date, room: own.room_on(date, made: if at == 0 { made_today } else { 0 }) }
  })
}

fn send(edit out: http.Stream, viewpoint: Viewpoint, plan: Plan) {
  out.send_with(http.bytes(200, "application/json", []), body => {
    body.add(`{"is_updating":` + "{viewpoint.state.is_updating()}" + `,"days":`)
    send_list(edit body, plan.days, day => json.encode(day))
    body.add(`,"unplaced":`)
    send_list(edit body, plan.unplaced, rank => json.encode(rank.visit(viewpoint)))
    body.add("}")
  })
}

fn send_list<T>(edit body: http.BodyWriter, items: [T], encode: fn(T) -> Text fails error.Error) {
  body.add("[")
  for at, item in items {
    if at > 0 { body.add(",") }
    body.add(encode(item))
  }

  body.add("]")
}
