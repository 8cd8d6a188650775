// Runs searches of the saved State, and decides what time they take it to be.
import error
import runtime
import tasks
import server/http { Request, SignedIn }
import server/marks
import server/saved_state { Tx }
import server/slots
import ./state { database, State }

// Anyone can make a search slow, so one member mustn't have many under way.
const max_per_member = 4
const max_wait = 10s

// Enough for about 250,000 endorsements with the longest names, as README.md says.
const max_memory = 1 << 30

// A request that reaches its own limit can't say why, so a search's limit has to come first.
const request_memory = 2 * max_memory

// For a route that searches. A request may use 40 times `cpu` in all, so `time_limit` comes first.
pub const route_options = http.Options { time_limit: 5m, cpu: 10s, memory: request_memory }

// Waits for the caller's turn, and then gives `search` the State and the time.
pub fn run<T: Copy + Owned>(
  caller: SignedIn<Text>,
  request: Request,
  search: pure fn(State, Moment) -> T fails error.Error allowing marks.Rows,
) -> T {
  take_turn(caller, (saved, now) => {
    tasks.isolated(
      limits: tasks.Limits { memory: max_memory },
      () => saved_state.read(request, saved, state => search(state, now)),
    ) catch tasks.StopReport(report) {
      fail unfinished(report)
    }
  })
}

// Tells a search that has many parts when to stop and send what it has. The search asks before each
// part but its first, so that it always gets somewhere.
pub port Budget {
  ask() within forever -> granted | spent  // Only with `within` may its provider read the clock.
}

// It's spent once either runs out. The time keeps the caller's wait short, and the count of parts
// keeps down the memory that they hold together.
pub type Allowance { ends_at: MonotonicTime, parts_left: Int }

pub Allowance is Budget {
  fn ask(edit self) -> Budget.ask {
    if @parts_left <= 0 or Clock.monotonic() >= @ends_at { return :spent }
    @parts_left -= 1
    :granted
  }
}

// Like `run`, but `search` also gets an Allowance, whose time begins with its turn. A helper thread
// can't read the clock, so it shares this core with other requests, in time slices.
pub fn run_with_budget<T: Copy + Owned>(
  caller: SignedIn<Text>,
  allowed: Duration,
  search: concurrent nonsaving fn(State, Moment, Allowance) -> T fails error.Error,
) -> T {
  take_turn(caller, (saved, now) => {
    run_what_fits(allowed, max_memory, allowance => search(saved, now, allowance))
  })
}

// How many parts a search may do after its first, on each try. Nearly all fit with no limit. A try
// that doesn't fit wastes its time, so the limit falls steeply, by about 30 times at each step. The
// last try does the first part alone.
const extra_parts_by_try = [Int.max_value(), 1000, 30, 0]

// A search that runs out of memory is tried again with fewer parts. So it only fails if its first
// part is too large by itself.
fn run_what_fits<T: Copy + Owned>(
  allowed: Duration,
  memory: Int,
  search: concurrent nonsaving fn(Allowance) -> T fails error.Error,
) -> T {
  for parts_left in extra_parts_by_try {
    allowance = Allowance { ends_at: Clock.monotonic() + allowed, parts_left }
    limits = tasks.Limits { memory }
    return tasks.isolated_yielding(
      limits,
      forever,
      () => search(allowance),
    ) catch tasks.StopReport(report) {
      if report.reason is :memory { continue }
      fail unfinished(report)
    }
  }

  fail too_large()
}

fn too_large() -> error.Error {
  error.with_client_message(
    error.new(503, code: "search_too_large"),
    "The search for chains couldn't be finished, as it needs more memory than it may have.",
  )
}

fn too_slow() -> error.Error {
  error.with_client_message(
    error.new(503, code: "search_too_slow"),
    "The search for chains couldn't be finished in the time that it may have.",
  )
}

fn unfinished(report: tasks.StopReport) -> error.Error {
  match report.reason {
    :memory => too_large()
    :canceled | :shutdown => error.unavailable()
    else => error.other("a search was stopped: {runtime.last_stop()?.json() else report.text()}")
  }
}

fn take_turn<T: Copy + Owned>(
  caller: SignedIn<Text>,
  search: fn(Frozen<State>, Moment) -> T fails error.Error,
) -> T {
  // An earlier time would count a new withdrawal, but not the endorsement that was recorded just
  // before it as a replacement.
  claim before Clock.now() { saved_state.Database.state returned _ }

  slots.run_when_free(caller.id, () => max_per_member, max_wait, () => {
    saved = database.state()
    search(saved, Clock.now()) catch failure {
      fail if tasks.cancel_reason() is some(:timed_out) { too_slow() } else { failure }
    }
  }) else fail error.new(429, "You have too many searches under way.", code: "too_many_searches")
}

// When something has to start, for every search after this change to find it in force. A change's
// own time stays ahead of the clock for a while if that's set back.
pub fn immediate_start(tx: Tx) -> Moment { min(tx.now, Clock.now()) }
