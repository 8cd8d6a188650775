// Runs searches of the saved State, and decides what time they take it to be.
import error
import server/http { Request, SignedIn }
import server/marks
import server/saved_state { Tx }
import server/slots
import ./state { database, State }

// Anyone can make a search slow, so one member mustn't have many under way.
const max_per_member = 4
const max_wait = 10s

// Without this, a route whose search takes over 250 ms gets 500 whenever the server is busy.
pub const slow_read = http.Options { slow: :finish }

// Waits for the caller's turn, and then gives `search` the State and the time.
pub fn run<T: Copy + Owned>(
  caller: SignedIn<Text>,
  request: Request,
  search: pure fn(State, Moment) -> T fails error.Error allowing marks.Rows,
) -> T {
  // An earlier time would count a new withdrawal, but not the endorsement that was recorded just
  // before it as a replacement.
  claim before Clock.now() { saved_state.Database.state returned _ }

  slots.run_when_free(caller.id, () => max_per_member, max_wait, () => {
    saved = database.state()
    now = Clock.now()
    saved_state.read(request, saved, state => search(state, now))
  }) else fail error.new(429, "You have too many searches under way.", code: "too_many_searches")
}

// Tells a search that has many parts when to stop and send what it has.
pub port Deadline {
  ask() within forever -> ahead | passed
}

// When something has to start, for every search after this change to find it in force. A change's
// own time stays ahead of the clock for a while if that's set back.
pub fn immediate_start(tx: Tx) -> Moment { min(tx.now, Clock.now()) }
