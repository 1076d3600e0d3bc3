// Brings every field's forecast up to date after the office changes its data. It saves its place
// with each batch, so other writers get their turns, and a restart goes on from there.
import error
import server/http { Request, Response, Staff }
import server/jobs
import server/saved_state { Tx }
import ./announcing
import ./dates
import ./state { State, Sweep, database, is_swept, opened }

const batch_size = 20

pub fn run() {
  jobs.when_due(database, state => state.sweeps.times(it => it.due), step)
}

// `write_weather` knows by this code that it should wait and try again. Its change has to fail,
// since one that returns is held to the store's rules, and the store only lets it fail with a
// client's error. The client does get that error if the wait is cut short.
const still_correcting: error.Sentence = "still_correcting"

// Makes a route's change to the weather, once any correction to a variety has reached every field.
// It's tried first, so that a refusal or a repeated request doesn't have to wait.
pub fn write_weather(
  request: Request,
  caller: Staff<Text>,
  change: saved_state.Edit<State, Response>,
) -> Response {
  loop {
    return database.write(request, caller, (state, tx) => {
      response = change(edit state, edit tx)
      if not state.is_correcting() { return response }
      tx.rollback()  // so that this request may write again
      fail error.unavailable("A variety's correction is still under way.", code: still_correcting)
    }) catch e {
      if e.client_code() == still_correcting.text() and wait_for_correction() { continue }
      fail e
    }
  }
}

// Returns false if the request's time runs out first, or the server is stopping.
fn wait_for_correction() -> Bool {
  loop {
    news = database.watch(state => not state.is_correcting())
    if not news.key.wait_until(test: () => news.is_due()) { return false }
    if not database.state().is_correcting() { return true }
  }
}

fn step(edit state: State, edit tx: Tx, key: Str) {
  sweep = state.sweeps.get(key) else panic("a row that's due is there")
  left = if sweep.last_done is some(id) {
    state.fields.all().before(id)
  } else {
    state.fields.all()
  }

  batch = left.reversed().limit(batch_size).to_list()
  today = dates.date_at(tx.now)
  for done, (id, stored) in batch {
    invariant every promise_key: (Text, Text) {
      if (old state).promises.row(promise_key) is some(was) {
        state.promises.row(promise_key) is some(now) and now.keeps_record_of(was, today)
      }
    }

    invariant every field_id: Text {
      if (old state).fields.row(field_id) is some(was) {
        identical(state.fields.row(field_id), some(was))
          or is_swept(was, state.fields.row(field_id), state.varieties)
      } else {
        state.fields.row(field_id) is none
      }
    }

    invariant every at in done..batch.size {
      identical(state.fields.row(batch[at].0), some(batch[at].1))
    }

    _ = announcing.catch_up(edit state, id, opened(stored), today)
  }

  // `jobs.when_due` saves nothing of a step that leaves its row's time as it was. Adding so little
  // changes the time, and still has the next batch start at once.
  due = sweep.due + 1ms
  if batch.size == batch_size {
    state.sweeps.put(key, Sweep { ..sweep, due, last_done: batch[batch_size - 1].0 })
  } else if sweep.must_repeat {
    state.sweeps.put(key, Sweep { due, has_correction: sweep.has_correction })
  } else {
    state.sweeps.remove(key)
  }
}
