// The routes with which the office says whose field it is, and the filter that lists take for that.
import error
import json { Json }
import server/http { Request, Response, SignedIn, Staff }
import server/verbs { Verbs }
import ./accounts
import ./state { State, database }

pub fn add_routes(edit router: http.Router<Text>) {
  router.write("PUT /fields/:id/agronomist", assign)
  router.write("DELETE /fields/:id/agronomist", unassign)
}

data Assignment is Json { member: Text }

fn assign(caller: Staff<Text>, request: Request, id: Str, new: Assignment) -> Response {
  database.write(request, caller, (state, tx) => {
    if not state.fields.has(id) { fail error.not_found() }
    accounts.check_agronomist(tx.members, new.member)
    state.assignments.put(id, new.member)
    http.empty(204)
  })
}

fn unassign(caller: Staff<Text>, request: Request, id: Str) -> Response {
  database.write(request, caller, (state, _) => {
    if not state.fields.has(id) { fail error.not_found() }
    state.assignments.remove(id)
    http.empty(204)
  })
}

pub type Filter = all_fields | unassigned | assigned_to(Text)

// Reads a list's `?agronomist=`.
pub fn filter_for(asked: Text?, caller: SignedIn<Text>) -> Filter {
  word = asked else return :all_fields
  if word == "none" { :unassigned } else { :assigned_to(accounts.id_meant_by(word, caller)) }
}

pub fn Filter.keeps(self, state: State, field: Str) -> Bool {
  match self {
    :all_fields => true
    :unassigned => not state.assignments.has(field)
    :assigned_to(member) => state.assignments.get(field) == member
  }
}
