// The routes for visits.
import json { Json }
import server/http { Request, SignedIn }
import server/verbs { Verbs }
import ./access
import ./calendar
import ./paging { PageSize }
import ./state { database, everyone }
import ./views { ListedVisit }

pub fn add_routes(edit router: http.Router<Text>) { router.read("GET /visits", list) }

// Every promised visit is in exactly one of these lists.
type Kind = pending | missed | on_time

data Wanted is http.Query { show: Kind = :pending, from: Text = "", limit: PageSize = 50 }

data Agenda is Json { is_updating: Bool, items: List<ListedVisit>, next: Text? }

// Pending visits are ranked by how soon they close. The others are history, so the latest is first.
fn list(caller: SignedIn<Text>, request: Request, wanted: Wanted) -> Agenda {
  today = calendar.date_at(Clock.now())
  database.read(request, state => {
    viewer = access.viewer_for(caller)
    whose = viewer.only_grower() else everyone
    rows = match wanted.show {
      :pending => state.promises.all_by(it => it.not_kept).under(whose)
      :missed =>
        state.promises.all_by(it => it.not_kept).under(whose).before((whose, today)).reversed()
      :on_time => state.promises.all_by(it => it.kept).under(whose).reversed()
    }

    page = rows.page(wanted.from, wanted.limit, ((id, stage), promised) => {
      if (promised.status(today) is :missed) != (wanted.show is :missed) { return none }
      some(views.listed_visit(state, viewer, id, stage, today))
    })

    Agenda { is_updating: state.is_updating(), items: page.items, next: page.next }
  })
}
