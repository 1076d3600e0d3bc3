// The routes for members' calendars.
import error
import server/http { Later, Request, Response }
import server/verbs { Verbs }
import ./access { Agronomist }
import ./accounts
import ./calendar { Calendar }
import ./state { database }

pub fn add_routes(edit router: http.Router<Text>) {
  router.read("GET /members/:id/calendar", show)
  router.write("PUT /members/:id/calendar", save)
}

fn show(by: Agronomist, id: Str) -> Calendar {
  member = accounts.id_meant_by(id, by.caller)
  accounts.check_agronomist(database.members(), member)
  database.state().calendar_of(member)
}

fn save(by: Agronomist, request: Request, id: Str, body: Later<Calendar>) -> Response {
  member = accounts.id_meant_by(id, by.caller)
  database.write(request, by.caller, (state, tx) => {
    if not access.writer_for(state, tx).may_set_calendar_of(member) { fail error.forbidden() }

    // allow(mass-assignment): the caller replaces the whole calendar
    new = body.read().tidied()
    accounts.check_agronomist(tx.members, member)
    state.calendars.put(member, new)
    http.json_of(200, new)
  })
}
