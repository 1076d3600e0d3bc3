// All that a reply is made from: the stored data, who is asking, and the day.
import error
import time { Date }
import server/http { Request, SignedIn }
import server/members { Members }
import server/saved_state
import ./access { Viewer }
import ./dates
import ./state { State, database }

pub data Viewpoint { state: read State, people: read Members, viewer: Viewer, today: Date }

// Keeps the data as it was at one moment, for a route that only reads.
pub type Snapshot { state: Frozen<State>, people: Frozen<Members>, viewer: Viewer, today: Date }

// The members are fetched last, so they have everyone whom the state names.
pub fn Snapshot.new(caller: SignedIn<Text>) -> Snapshot {
  today = dates.date_at(Clock.now())
  state = database.state()
  Snapshot { state, people: database.members(), viewer: access.viewer_for(caller), today }
}

pub fn Snapshot.viewpoint(self) -> Viewpoint {
  Viewpoint { state: @state, people: @people, viewer: @viewer, today: @today }
}

// This is for a read that may be long, since it gives other requests their turns.
pub fn Snapshot.read<T: Copy + Owned>(
  self,
  request: Request,
  look: pure fn(Viewpoint) -> T fails error.Error,
) -> T {
  saved_state.read(request, @state, state => {
    look(Viewpoint { state, people: @people, viewer: @viewer, today: @today })
  })
}
