// When each posting with a vacant place is next tried. A job in main.stet calls `rotation.fill` at
// those times.
import cores
import tasks
import server/rules
import ./postings { Posting }
import ./spans { minute_of }
import ./state { State, database }

// Someone may become eligible for a vacant place in many ways, such as by training, a higher cap or
// declining other hours. Trying again this often covers them all.
const interval = 1m

// Call this once a posting has been tried.
pub fn schedule(edit state: State, now: Moment, id: Str, posting: Posting) {
  if is_needed(state, now, id, posting) {
    state.retries.put(id, now + interval)
  } else {
    stop(edit state, id)
  }
}

// Has a posting tried straight after this change. That keeps a change short if it frees many
// places.
pub fn try_soon(edit state: State, now: Moment, id: Str) { state.retries.put(id, now) }

pub fn stop(edit state: State, id: Str) { state.retries.remove(id) }

fn is_needed(state: State, now: Moment, id: Str, posting: Posting) -> Bool {
  posting.can_be_offered(now) and posting.needs.any(need => state.vacant_places(id, need) > 0)
}

// ## After a fast clock
// While the machine's clock is fast, retries are set for too late, or are stopped because the hours
// seem to have begun. Both have to be undone once it's put right.

// Every 30 seconds, this looks for such postings and has them tried. It can't be a job, since a
// job's time comes from that same clock, whereas a sleep lasts as long whatever the clock says.
//
// It leaves alone a retry that's due within `interval`. So a vacant place waits for at most one
// sleep and one interval, which is inside the two minutes that NOTES.md promises.
pub fn watch_for_overlooked() {
  loop {
    (saved, now) = (database.state(), Clock.now())
    ids = cores.compute(() => overlooked(saved, now)) else return
    if not ids.is_empty() {
      database.change(rules.no_caller(), (state, tx) => {
        for id in ids { try_soon(edit state, tx.now, id) }
      })
    }

    if tasks.sleep(30s) is not :woke { return }
  }
}

// The postings to come whose retry is too far off, or that need one and have none.
fn overlooked(state: State, now: Moment) -> List<Text> {
  state.postings.all_by(it => it.start).after(Int(minute_of(now))).keys().filter(id => {
    if state.retries.get(id) is some(due) { return due > now + interval }
    is_needed(state, now, id, state.posting(id))
  })
}
