// Proves that asking for one field reveals nothing of another grower's. Nothing calls this code. A
// proof can't follow the lists' indexes, so main.tests covers those.
import error
import time { Date }
import server/http { SignedIn }
import server/members { Members }
import ./access
import ./ledger { Ledger }
import ./role { Role }
import ./state { State }
import ./viewpoint { Viewpoint }
import ./views { FieldView }

// GET /fields/:id, and GET /fields/:id/warmth.
pub type Get = field | warmth

type Outcome = field(FieldView) | warmth(Ledger) | refused(error.Error)

fn outcome_of(
  state: State,
  people: Members,
  caller: SignedIn<Text>,
  get: Get,
  id: Str,
  day: Date,
) -> Outcome {
  viewer = access.viewer_for(caller)
  viewpoint = Viewpoint { state, people, viewer, today: day }
  match get {
    :field => :field(views.field(viewpoint, id) catch refusal { return :refused(refusal) })
    :warmth =>
      :warmth(ledger.of_field(state, viewer, id, day) catch refusal { return :refused(refusal) })
  }
}

// A grower gets the same reply or refusal as if another's field had never been entered.
pub fn another_field_changes_no_reply(
  edit state: State,
  people: Members,
  caller: SignedIn<Text>,
  get: Get,
  asked: Str,
  day: Date,
  hidden: Str,
) -> ProofOnly<Bool> fails nothing {
  claim result

  stored = state.fields.get(hidden) else return proof_only(true)
  if stored.owner == caller.id or caller.role != Role.grower.rank { return proof_only(true) }

  before = outcome_of(state, people, caller, get, asked, day)
  state.fields.remove(hidden)
  state.assignments.remove(hidden)
  state.forecasts.remove(hidden)
  _ = state.promises.remove_range(:under(hidden))
  after = outcome_of(state, people, caller, get, asked, day)
  proof_only(identical(before, after))
}
