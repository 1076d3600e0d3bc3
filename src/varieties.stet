// The routes for varieties, which the office supplies and growers choose from.
import error
import json { Json }
import server/http { Request, Response, SignedIn, Staff }
import server/verbs { Verbs }
import ./code { Code }
import ./paging { Listing, PageQuery }
import ./state { database }
import ./variety { Stage, Variety }
import ./warmth { GrowingRange }

pub fn add_routes(edit router: http.Router<Text>) {
  router.read("GET /varieties", list)

  // allow(mass-assignment): the office sets the whole of a variety.
  router.write("PUT /varieties/:code", save)
}

data VarietyView is Json { code: Text, growing_range: GrowingRange, stages: List<Stage> }

fn view(code: Str, variety: Variety) -> VarietyView {
  VarietyView { code, growing_range: variety.growing_range, stages: variety.stages }
}

fn list(_: SignedIn<Text>, request: Request, query: PageQuery) -> Listing<VarietyView> {
  database.read(request, state => {
    paging.listing(
      state.varieties.all().page(query.from, query.limit, (code, row) => view(code, row))
    )
  })
}

fn save(caller: Staff<Text>, request: Request, code: Code, variety: Variety) -> Response {
  database.write(request, caller, (state, _) => {
    is_planted = state.fields.count_by(it => it.variety, code) > 0
    if is_planted and state.varieties.get(code)?.outline() != variety.outline() {
      fail error.conflict(
        "Only the numbers of a planted variety can change.",
        code: "variety_in_use",
      )
    }

    state.varieties.put(code, variety)
    http.json_of(200, view(code, variety))
  })
}
