// The routes with which growers enter their plantings.
import error
import json { Json }
import time { Date }
import server/http { Created, Reply, Request, Response, SignedIn }
import server/private_rows { Private }
import server/verbs { Verbs }
import ./access { Viewer }
import ./calendar { GivenDate }
import ./code { Code }
import ./field { Field, FieldName }
import ./paging { Listing, Wanted }
import ./place { Place }
import ./state { State, database }

pub fn add_routes(edit router: http.Router<Text>) {
  router.read("GET /fields", list)
  router.write("POST /fields", create)
  router.read("GET /fields/:id", show)
}

data FieldView is Json {
  id: Text,
  grower: Text,
  name: Text,
  place: Place,
  variety: Text,
  planted_on: Date,
}

fn view(state: State, viewer: Viewer, id: Str) -> FieldView {
  Field { name, place, variety_code, planted_on, .. } = access.find_field(state, viewer, id)
  FieldView { id, grower: state.grower_of(id), name, place, variety: variety_code, planted_on }
}

fn list(caller: SignedIn<Text>, request: Request, wanted: Wanted) -> Listing<FieldView> {
  database.read(request, state => {
    viewer = access.viewer_for(caller)
    Wanted { from, limit } = wanted
    page = if viewer.only_grower() is some(grower) {
      own = state.fields.all_with_key(it => it.grower, grower)
      own.reversed().page(from, limit, (id, _) => view(state, viewer, id))
    } else {
      state.fields.all().reversed().page(from, limit, (id, _) => view(state, viewer, id))
    }

    paging.listing(page)
  })
}

fn show(caller: SignedIn<Text>, request: Request, id: Str) -> FieldView {
  database.read(request, state => view(state, access.viewer_for(caller), id))
}

data NewField is Json { name: FieldName, place: Place, variety: Code, planted_on: GivenDate }

fn create(caller: SignedIn<Text>, request: Request, new: NewField) -> Response {
  database.write(request, caller, (state, tx) => {
    variety =
      error.check_field("variety", state.varieties.get(new.variety), "isn't a known variety")
    if state.stations.size() == 0 {
      fail error.conflict("The office hasn't added a weather station yet.", code: "no_stations")
    }

    id = tx.new_id()
    planted = Field {
      name: new.name,
      place: new.place,
      variety_code: new.variety,
      variety,
      planted_on: new.planted_on,
    }

    state.fields.insert(id, Private(tx.user_id, planted))
    Created(view(state, access.writer_for(tx), id)).respond()
  })
}
