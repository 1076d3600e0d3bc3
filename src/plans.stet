// The route that suggests a day for each of a member's visits. It saves nothing.
import json { Json }
import time { Date }
import server/http { Request, Response }
import server/verbs { Verbs }
import ./access { Agronomist }
import ./accounts
import ./calendar
import ./pending
import ./schedule
import ./state { State, read_with_members }
import ./views { ListedVisit }

pub fn add_routes(edit router: http.Router<Text>) {
  // A plan isn't paged, and one grower's fields can leave 200,000 visits unplaced.
  router.with(http.Options { memory: 1 << 30 }, group => group.read("GET /members/:id/plan", show))
}

type DayCount = Int where 1 <= it <= 30

data Period is http.Query { days: DayCount = 14 }

data PlannedDay { date: Date, room: Size, visits: List<ListedVisit> }
data Plan is Json { is_updating: Bool, days: List<PlannedDay>, unplaced: List<ListedVisit> }

fn show(by: Agronomist, request: Request, id: Str, period: Period) -> Response {
  (member, today) = (accounts.id_meant_by(id, by.caller), calendar.date_at(Clock.now()))
  read_with_members(request, (state, people) => {
    accounts.check_agronomist(people, member)
    viewer = access.viewer_for(by.caller)
    days = days_of(state, member, today, period.days)
    owed = pending.to_plan(state, member, today)
    filled = schedule.fill(owed.map(visit => visit.usable), days)
    plan = Plan {
      is_updating: state.is_updating(),
      days: List.filled_by(days.size, day => PlannedDay {
        date: days[day].date,
        room: days[day].room,
        visits: filled.planned[day].map(at => {
          views.listed_visit(state, people, viewer, owed[at].field, owed[at].stage, today)
        }),
      }),
      unplaced: filled.unplaced.map(at => {
        views.listed_visit(state, people, viewer, owed[at].field, owed[at].stage, today)
      }),
    }

    // Outside the read, writing a large plan's JSON would hold up other requests, and be stopped.
    http.json_of(200, plan)
  })
}

fn days_of(state: State, member: Str, today: Date, count: DayCount) -> List<schedule.Day> {
  claim result.size == count and schedule.are_in_order(result)
  claim every at, day in result { day.date.day_number() == today.day_number() + at }

  own = state.calendar_of(member)
  made_today = state.promises.count_by(it => it.recorded, (member, today))
  List.filled_by(count, at => {
    date = calendar.days_after(today, at)
    schedule.Day { date, room: own.room_on(date, made: if at == 0 { made_today } else { 0 }) }
  })
}
