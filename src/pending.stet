// The pending visits, in order of their deadlines. A promise can be in the index under two days,
// and the store's own paging doesn't say which of them it has reached, so this has a cursor of its
// own.
import time { Date }
import server/store { Page }
import ./access
import ./assignments { Filter }
import ./paging { PageQuery }
import ./promise { Window }
import ./state { State, everyone }
import ./viewpoint { Viewpoint }
import ./views { ListedVisit }

// A visit's place in the list.
pub data Rank { deadline: Date, field: Text, stage: Text }
Rank is Ordered

pub fn Rank.visit(self, viewpoint: Viewpoint) -> ListedVisit {
  views.listed_visit(viewpoint, @field, @stage)
}

// No date, id or code has a tilde, which can go in a URL as it is.
fn Rank.cursor(self) -> Text { "{@deadline}~{@field}~{@stage}" }

fn rank_in(cursor: Str) -> Rank? {
  [deadline, field, stage] = cursor.split('~').list() else return none
  Rank { deadline: try Date.parse(deadline), field, stage }
}

// As in the other lists, a cursor that can't be read gets the first page.
pub fn page(viewpoint: Viewpoint, filter: Filter, query: PageQuery) -> Page<ListedVisit> {
  Viewpoint { state, viewer, today, .. } = viewpoint
  whose = viewer.only_grower() else everyone
  last_sent = rank_in(query.from)
  start = max(last_sent?.deadline else today, today)
  var items = List<ListedVisit>(), next = ""
  for row in state.promises.all_by(it => it.deadlines).under(whose).from((whose, start)) {
    (field, stage) = row.key()
    if not filter.keeps(state, field) { continue }
    rank = Rank { deadline: row.walk_key().1, field, stage }
    if last_sent is some(sent) and rank <= sent { continue }
    if row.read(promised => promised.deadline(today)) != rank.deadline { continue }
    if items.size == query.limit { return Page { items, next } }
    items.push(rank.visit(viewpoint))
    next = rank.cursor()
  }

  Page { items, next: none }
}

pub data Owed { rank: Rank, usable: Window? }

// The upcoming, due and overdue visits of a member's fields, in the list's order.
pub fn to_plan(state: State, member: Str, today: Date) -> List<Owed> {
  var owed = List<Owed>()
  for field in state.fields_assigned_to(member) {
    for ((_, stage), promised) in state.promises.all().under(field).to_list() {
      if promised.status(today) is :out_of_reach { continue }
      deadline = promised.deadline(today) else continue
      rank = Rank { deadline, field, stage }
      owed.push(Owed { rank, usable: promised.usable_days(today) })
    }
  }

  // They were found by field and then by stage, so this sorts them by rank without comparing ids.
  owed.sort_by(visit => visit.rank.deadline)
  owed
}
