// Runs searches of the saved State, and decides what time they take it to be.
import error
import server/http { Request }
import server/marks
import server/saved_state { Tx }
import ./state { database, State }

// Gives `search` the State, and the time now.
pub fn run<T: Copy + Owned>(
  request: Request,
  search: pure fn(State, Moment) -> T fails error.Error allowing marks.Rows,
) -> T {
  // An earlier time would count a new withdrawal, but not the endorsement that was recorded just
  // before it as a replacement.
  claim before Clock.now() { saved_state.Database.state returned _ }

  saved = database.state()
  now = Clock.now()
  saved_state.read(request, saved, state => search(state, now))
}

// When something has to start, for every search after this change to find it in force. A change's
// own time stays ahead of the clock for a while if that's set back.
pub fn immediate_start(tx: Tx) -> Moment { min(tx.now, Clock.now()) }
