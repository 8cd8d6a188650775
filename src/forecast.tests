import random
import ./causes { Cause, Danger }
import ./endorsements { Endorsement }
import ./model
import ./bans { no_bans }
import ./samples { ada, day, delegate, graph_of, site_of, store_of, vouch, withdrawn }

// The danger at a site that has no bans, and has removed no roots.
pub fn danger_to(run: Run, graph: Graph, now: Moment) -> Danger? {
  (stored, site) = (store_of([]), site_of())
  var removed = RemovedRoots(stored, site, no_bans(), now)
  find_danger("job", run, graph, edit removed, no_bans(), now)?.danger
}

// The danger to a job of Ada's that started on day 1.
fn predict(recorded: [Endorsement], until: Int, today: Int = 2) -> Danger? {
  danger_to(
    Run { person: ada, started_at: day(1), expected_end: day(until) },
    graph_of(recorded),
    day(today),
  )
}

fn cut_off(on: Int, cause: Cause, take endorsements: List<Text>) -> Danger {
  Danger { cut_off_at: day(on), cause, endorsements }
}

test "a job may end just as its chain does, but no later" {
  recorded = [delegate("/root", "/a", 5), vouch("/a", 9)]
  expect predict(recorded, until: 5) is none
  expect predict(recorded, until: 6) == cut_off(5, :expiry, ["0"])
}

test "a renewal saves a job only if it leaves no gap" {
  expect predict([vouch("/root", 5), vouch("/root", 20, from: each(4, 5))], until: 9) is none
  expect predict([vouch("/root", 5), vouch("/root", 20, from: 6)], until: 9)
    == cut_off(5, :expiry, ["0"])
}

test "a job may span as many renewals as an authority can record, in any order" {
  (stride, overlap) = each((1, 0), (7919, 2))
  recorded = List.filled_by(100_000, i => {
    from = i * stride % 100_000
    vouch("/root", until: from + 1 + overlap, from)
  })

  expect predict(recorded, until: 200_000)?.cut_off_at == day(100_000 + overlap)
}

test "many endorsements of one person don't stall a forecast, whoever issued or withdrew them" {
  (issuers, today) = (each(1, 7), each(2, 60_000))
  var recorded = List.filled_by(issuers, i => delegate("/root", "/{i}", 99_999, max_length: 1))
  for i in reverse 0..50_000 {
    recorded.push(vouch("/{i % issuers}", until: i + 1, from: i))
    recorded.push(withdrawn(vouch("/{i % issuers}", until: 99_999), on: 2))
  }

  expect predict(recorded, until: 70_000, today)?.cut_off_at == day(max(today, 50_000))
}

test "an overdue job is endangered once its chain has ended" {
  expect predict([vouch("/root", 5)], until: 3, today: 4) is none
  today = each(5, 7)
  expect predict([vouch("/root", 5)], until: 3, today: today) == cut_off(today, :expiry, ["0"])
}

test "a job that outlives two expiries with a gap between them is told of the later" {
  recorded = [vouch("/root", 3), vouch("/root", 6, from: 4)]
  expect predict(recorded, until: 9, today: each(2, 3)) == cut_off(3, :expiry, ["0"])
  expect predict(recorded, until: 9, today: each(4, 6)) == cut_off(6, :expiry, ["1"])
  expect predict(recorded, until: 9, today: 7) == cut_off(7, :expiry, ["1"])
}

test "an expiry names every link that ended the last chain, and none that was in no chain" {
  recorded = [
    delegate("/root", "/a", 4),
    delegate("/a", "/b", 4),
    vouch("/b", 6),
    delegate("/root", "/b", 5, prefix: "/fnal"),
    vouch("/stranger", 7),
  ]
  expect predict(recorded, until: 9, today: 8) == cut_off(8, :expiry, ["0", "1"])
}

test "an expiry doesn't name links that were never in force together" {
  recorded = [vouch("/root", 3), delegate("/root", "/a", 5), vouch("/a", 20, from: each(5, 6))]
  expect predict(recorded, until: 9, today: 8) == cut_off(8, :expiry, ["0"])
}

test "a withdrawal endangers a job unless another chain lasts long enough" {
  gone = withdrawn(vouch("/root", 20), on: each(1, 2))
  expect predict([gone], until: 9) == cut_off(2, :withdrawal, ["0"])
  expect predict([gone, vouch("/root", 5)], until: 9) == cut_off(5, :withdrawal, ["0"])
  expect predict([gone, vouch("/root", 9)], until: 9) is none
}

test "a withdrawal isn't blamed if it came before the job, or made no difference" {
  gone = each(withdrawn(vouch("/root", 20), on: 0), withdrawn(vouch("/root", 5), on: 2))
  expect predict([gone, vouch("/root", 5)], until: 9) == cut_off(5, :expiry, ["1"])
}

test "a withdrawal still counts if the clock is set back" {
  expect predict([withdrawn(vouch("/root", 20), on: 15)], until: 9)
    == cut_off(2, :withdrawal, ["0"])
}

test "a coming expiry is still blamed if the clock is set back to before the job's start" {
  expect predict([vouch("/root", 1)], until: 9, today: 0) == cut_off(1, :expiry, ["0"])
}

test "a job is endangered when its root is no longer trusted" {
  expect predict([vouch("/former", 20)], until: 9) == cut_off(2, :root_removed, [])
}

test "a job is cut off on the first day that the model has no chain" (seed: Int) {
  var rng = random.new(seed)
  world = model.random_world(edit rng)
  graph = graph_of(world.recorded, world.roots)
  is_bare =
    List.filled_by(model.last_day + 1, number => model.valid_chains(world, day(number)).is_empty())
  for today in 0..=model.last_day {
    for until in 0..=model.last_day {
      days_left = is_bare[today..max(until, today + 1)].find(true)
      run = Run { person: ada, started_at: day(0), expected_end: day(until) }
      expect danger_to(run, graph, day(today))?.cut_off_at
        == days_left.map(days => day(today + days))
    }
  }
}

test "a danger blames what the model does" (seed: Int) {
  var rng = random.new(seed)
  for _ in 0..10 {
    world = model.random_world(edit rng)
    graph = graph_of(world.recorded, world.roots)
    started = rng.below(4)
    run = Run { person: ada, started_at: day(started), expected_end: day(model.last_day + 1) }
    for today in started..=model.last_day {
      expect danger_to(run, graph, day(today)) is some(danger)
        and model.is_explained(world, started, today, danger)
    }
  }
}

test "a withdrawal is blamed for a chain that has ended only if it came before that end" {
  (early, late) = (day(5) - 1us, day(5))
  link = vouch("/root", 5)
  expect predict([Endorsement { ..link, withdrawn_at: early }], until: 9, today: 7)
    == cut_off(7, :withdrawal, ["0"])
  expect predict([Endorsement { ..link, withdrawn_at: late }], until: 9, today: 7)
    == cut_off(7, :expiry, ["0"])

  // The chain ended before its upper link was withdrawn, though that link hadn't.
  expect predict([withdrawn(delegate("/root", "/a", 9), on: 6), vouch("/a", 5)], until: 9, today: 7)
    == cut_off(7, :expiry, ["1"])
  both = [withdrawn(delegate("/root", "/a", 9), on: 6), withdrawn(vouch("/a", 5), on: 2)]
  expect predict(both, until: 9, today: 7) == cut_off(7, :withdrawal, ["1"])
}
