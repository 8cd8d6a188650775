// Runs searches of the saved State, and decides what time they take it to be.
import error
import runtime
import tasks
import server/http { Request, SignedIn }
import server/marks
import server/saved_state { Tx }
import server/slots
import ./state { database, State }

// Anyone can make a search slow, so one member mustn't have many under way.
const max_per_member = 4
const max_wait = 10s

// Without this, a route whose search takes over 250 ms gets 500 whenever the server is busy.
pub const slow_read = http.Options { slow: :finish }

// For a route that calls `run_with_deadline`, whose search has to finish the part that it's in,
// however slow that is. A request may use 40 times `cpu` in all, so `time_limit` comes first.
pub const read_with_deadline = http.Options { time_limit: 5m, cpu: 10s }

// Waits for the caller's turn, and then gives `search` the State and the time.
pub fn run<T: Copy + Owned>(
  caller: SignedIn<Text>,
  request: Request,
  search: pure fn(State, Moment) -> T fails error.Error allowing marks.Rows,
) -> T {
  take_turn(caller, (saved, now) => saved_state.read(request, saved, state => search(state, now)))
}

// Tells a search that has many parts when to stop and send what it has.
pub port Deadline {
  ask() within forever -> ahead | passed  // Only with `within` may its provider read the clock.
}

pub type Timer { ends_at: MonotonicTime }

pub Timer is Deadline {
  fn ask(self) -> Deadline.ask {
    if Clock.monotonic() < @ends_at { :ahead } else { :passed }
  }
}

// Like `run`, but `search` also gets a Deadline, which is `allowed` after its turn begins. A helper
// thread can't read the clock, so it shares this core with other requests, in time slices.
pub fn run_with_deadline<T: Copy + Owned>(
  caller: SignedIn<Text>,
  allowed: Duration,
  search: concurrent nonsaving fn(State, Moment, Timer) -> T fails error.Error,
) -> T {
  take_turn(caller, (saved, now) => {
    timer = Timer { ends_at: Clock.monotonic() + allowed }
    limits = tasks.Limits { memory: http.Config {}.memory }
    tasks.isolated_yielding(
      limits,
      forever,
      () => search(saved, now, timer),
    ) catch tasks.StopReport(report) {
      if report.reason is :canceled | :shutdown { fail error.unavailable() }
      if report.reason is :memory { fail error.new(507, "a search ran out of memory") }
      fail error.other("a search was stopped: {runtime.last_stop()?.json() else report.text()}")
    }
  })
}

fn take_turn<T: Copy + Owned>(
  caller: SignedIn<Text>,
  search: fn(Frozen<State>, Moment) -> T fails error.Error,
) -> T {
  // An earlier time would count a new withdrawal, but not the endorsement that was recorded just
  // before it as a replacement.
  claim before Clock.now() { saved_state.Database.state returned _ }

  slots.run_when_free(caller.id, () => max_per_member, max_wait, () => {
    saved = database.state()
    search(saved, Clock.now())
  }) else fail error.new(429, "You have too many searches under way.", code: "too_many_searches")
}

// When something has to start, for every search after this change to find it in force. A change's
// own time stays ahead of the clock for a while if that's set back.
pub fn immediate_start(tx: Tx) -> Moment { min(tx.now, Clock.now()) }
