// Who may see a field: its grower, and everyone who works for the supplier. To enter or change one,
// a grower also needs the office's approval.

import error
import server/http
import server/private_rows { Private }
import server/saved_state { Tx }
import server/verbs
import ./field { Field }
import ./role { Role, agronomist_rank }
import ./state { State }

// A caller who is an agronomist, or has a higher role.
pub type Agronomist = verbs.HasRole<Text, agronomist_rank>

// Who is asking. The fields are private, so that handlers can't test a role themselves.
pub check Viewer { id: Text, rank: Int }

pub fn viewer_for(caller: http.SignedIn<Text>) -> Viewer {
  claim result.id == caller.id and result.rank == caller.role

  Viewer { id: caller.id, rank: caller.role }
}

// This reads approval in the change itself, so none gets through after it's been taken back.
pub fn writer_for(state: State, tx: Tx) -> Viewer {
  claim succeeds == (tx.role > Role.grower.rank or state.approvals.has(tx.user_id))
  claim if succeeds { result.id == tx.user_id and result.rank == tx.role }

  if tx.role < agronomist_rank and not state.approvals.has(tx.user_id) {
    fail error.forbidden("The office hasn't approved you.", code: "not_approved")
  }

  Viewer { id: tx.user_id, rank: tx.role }
}

// The grower to whom the viewer's lists are narrowed, or none if they see everyone's fields.
pub fn Viewer.only_grower(self) -> Text? {
  if @rank >= agronomist_rank { none } else { @id }
}

pub fn Viewer.is_office(self) -> Bool { @rank >= Role.office.rank }

pub fn Viewer.may_set_calendar_of(self, member: Str) -> Bool { @id == member or @is_office() }

// Returns none if the viewer may not see this field.
pub fn read_field(viewer: Viewer, stored: Private<Field>) -> Field? {
  claim (result is not none) == (stored.owner == viewer.id or viewer.rank > Role.grower.rank)

  stored.read(private_rows.read_as(viewer.only_grower() else stored.owner))
}

// Another grower's field gets 404, as if it didn't exist.
pub fn find_field(state: State, viewer: Viewer, id: Str) -> Field {
  error.found(read_field(viewer, error.found(state.fields.get(id))))
}
