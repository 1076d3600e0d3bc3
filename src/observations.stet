// The routes with which agronomists say when a stage really began.
import error
import json { Json }
import time { Date }
import server/http { Request, Response }
import server/verbs { Verbs }
import ./access { Agronomist }
import ./announcing
import ./dates
import ./state { database }
import ./viewpoint { Viewpoint }
import ./views

pub fn add_routes(edit router: http.Router<Text>) {
  router.write("PUT /fields/:id/stages/:code/observation", save)
  router.write("DELETE /fields/:id/stages/:code/observation", remove)
}

data Observation is Json { reached_on: Date }

fn save(by: Agronomist, request: Request, id: Str, code: Str, seen: Observation) -> Response {
  database.write(request, by.caller, (state, tx) => {
    (viewer, today) = (access.writer_for(state, tx), dates.date_at(tx.now))
    field = access.find_field(state, viewer, id)
    _ = error.found(field.variety.find_stage(code))
    error.check(
      seen.reached_on <= today,
      "An observation can't be in the future.",
      code: "future_date",
    )

    announcing.save_observation(edit state, id, field, code, seen.reached_on, today)
    viewpoint = Viewpoint { state, people: tx.members, viewer, today }
    http.json_of(200, views.field(viewpoint, id))
  })
}

fn remove(by: Agronomist, request: Request, id: Str, code: Str) -> Response {
  database.write(request, by.caller, (state, tx) => {
    field = access.find_field(state, access.writer_for(state, tx), id)
    if not field.observed.has(code) { fail error.not_found() }
    announcing.revise(edit state, id, field, :observation, dates.date_at(tx.now), revised => {
      _ = revised.observed.swap_remove(code)
    })

    http.empty(204)
  })
}
