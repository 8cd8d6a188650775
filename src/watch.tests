import random { Rng }
import tasks
import ./admissions
import ./bans { no_bans }
import ./endorsements { Endorsement }
import ./model
import ./names
import ./samples { ada, ban, day, delegate, graph_of, site_of, store_of, vouch, withdrawn }

test "a Watch agrees with a fresh forecast from every endorsement" (seed: Int) {
  var rng = random.new(seed)
  world = model.random_world(edit rng)
  (stored, site) = (store_of(world.recorded), world.site())
  graph = graph_of(world.recorded, world.roots)

  today = rng.below(model.last_day)
  now = day(today)
  var watch = Watch(stored, site, no_bans(), now)
  for until in 0..=model.last_day {
    for person in [ada, "/cern/atlas/bo"] {
      started = rng.below(3)
      run = Run { person, started_at: day(started), expected_end: day(until) }
      found = watch.danger_to("job", run)
      fresh = forecast.danger_to(run, graph, now)
      expect found?.cut_off_at == fresh?.cut_off_at and found?.cause == fresh?.cause
      if person == ada and found is some(danger) {
        expect model.is_explained(world, started, today, danger)
      }
    }
  }
}

test "a Watch blames what the model does, at a site that has removed roots" (seed: Int) {
  var rng = random.new(seed)
  var world = model.random_world(edit rng)
  model.add_removed_roots(edit world, edit rng)
  (stored, site) = (store_of(world.recorded), world.site())

  for today in 3..=model.last_day {
    var watch = Watch(stored, site, no_bans(), day(today))
    for _ in 0..6 {
      started = rng.below(4)
      run = Run { person: ada, started_at: day(started), expected_end: day(model.last_day + 1) }
      expect watch.danger_to("job", run) is some(danger)
        and model.is_explained(world, started, today, danger)
    }
  }
}

test "a Watch gives the model's dangers at a site that has bans" (seed: Int) {
  var rng = random.new(seed)
  var world = model.random_world(edit rng)
  for _ in 0..10 { world.recorded.push(model.random_endorsement(edit rng)) }
  model.add_removed_roots(edit world, edit rng)
  model.add_bans(edit world, edit rng)
  (stored, site, banned) = (store_of(world.recorded), world.site(), world.stored_bans())
  ends = List.filled_by(model.last_day + 1, number => {
    model.valid_chains(world, day(number)).map(links => model.end_of(links)).max()
  })

  for today in 2..=model.last_day {
    var watch = Watch(stored, site, Bans { stored: banned, site: "site" }, day(today))
    expect watch.chain_for(ada)?.ends_at == ends[today]

    // Jobs that come in order are the likeliest to share an explanation.
    for number in 0..25 by 1 + rng.below(4) {
      (job, started, until) = (number.zero_pad(2), number / 9, rng.below(model.last_day + 1))
      run = Run { person: ada, started_at: day(started), expected_end: day(until) }
      danger = watch.danger_to(job, run)
      days_left = ends[today..max(until, today + 1)].find(none)
      expect danger?.cut_off_at == days_left.map(days => day(today + days))
      if danger is some(found) { expect model.is_explained(world, started, today, found, job) }
    }
  }
}

test "a job doesn't share the danger of one from before a withdrawal, removal, expiry or ban" {
  (cause, is_reversed) = (each(Cause.all), each(false, true))
  var stored = state.State {}.endorsements, banned = bans.Table()
  var site = site_of(["/root", "/banned"])
  stored.insert("short", vouch("/root", 3))
  stored.insert("other", vouch("/other", 20))
  if cause is :withdrawal { stored.insert("long", withdrawn(vouch("/root", 20), on: 2)) }
  if cause is :root_removed { site.remove_root("/other", day(2)) }
  if cause is :ban { stored.insert("long", vouch("/banned", 20)) }
  banned.insert(("site", "4"), ban(:authority("/banned")))
  var jobs: List<(Text, Moment, Cause)> = match cause {
    :expiry => [("1", day(0), cause), ("3", day(3) - 1us, cause), ("5", day(3), :root_removed)]
    :ban => [("1", day(0), cause), ("3", day(2), cause), ("5", day(2), :expiry)]
    else => [("1", day(0), cause), ("3", day(2), cause), ("5", day(2) + 1us, :expiry)]
  }

  if is_reversed { jobs.reverse() }
  var watch = Watch(stored, site, Bans { stored: banned, site: "site" }, day(4))
  for (id, started_at, expected) in jobs {
    expect watch.danger_to(id, Run { person: ada, started_at, expected_end: day(9) })?.cause
      == expected
  }
}

// Forty authorities all endorse each other, and Ada's endorsement is renewed daily until day 365.
fn federation() -> Endorsements {
  var stored = state.State {}.endorsements
  for i in 0..1600 {
    stored.insert("{i}", delegate("/{i % 40}", "/{i / 40}", 999))
  }

  for i in 0..365 { stored.insert("day {i}", vouch("/39", i + 1, from: i)) }
  stored
}

test "a full site whose jobs span renewals is checked in time" {
  (stored, site) = (federation(), site_of(["/0"]))
  var watch = Watch(stored, site, no_bans(), day(0))
  for i in 0..100_000 {
    expected_end = day(if i % 1000 == 999 { 366 } else { 300 }) + 1s * i
    danger = watch.danger_to("job", Run { person: ada, started_at: day(0), expected_end })
    expect danger?.cut_off_at == if expected_end > day(365) { day(365) } else { none }
  }
}

test "a full site whose jobs share their dangers is checked in time, whatever the cause" {
  (cause, today) = (each(Cause.all), each(3, 400))
  var stored = federation()
  var site = site_of(["/0"])
  people: List<names.Name> = [ada, "/fnal/bo"]
  stored.insert("bo", vouch("/39", 365, person: people[1]))
  for person in people {
    stored.insert("spare {person}", vouch("/spare", 999, person: person))
  }

  match cause {
    :withdrawal => stored.insert("cut", withdrawn(delegate("/39", "/spare", 999), on: 2))
    :root_removed => site.remove_root("/spare", day(2))
    :ban => stored.insert("blocked", delegate("/0", "/spare", 999))
    :expiry => {}
  }

  // Endorsements that make no difference end, or are withdrawn, between the jobs' starts.
  for i in 1..1000 {
    (extra, at) = (delegate("/{i % 40}", "/39", 1), day(0) + 100s * i)
    stored.insert("ended {i}", Endorsement { ..extra, ends_at: at })
    stored.insert("withdrawn {i}", Endorsement { ..extra, withdrawn_at: at })
  }

  // Bans that make no difference are made between them too.
  var banned = bans.Table()
  for i in 1..1000 {
    banned.insert(("site", "{(100 * i).zero_pad(6)} ban"), ban(:authority("/{1 + i % 20}")))
  }

  if cause is :ban { banned.insert(("site", "last"), ban(:authority("/spare"))) }

  var watch = Watch(stored, site, Bans { stored: banned, site: "site" }, day(today))
  for i in 0..100_000 {
    run = Run {
      person: people[i % 2],
      started_at: day(0) + 1s * i,
      expected_end: day(500) - 1s * i,
    }

    danger = watch.danger_to(i.zero_pad(6), run)
    expect danger?.cause == cause and danger?.cut_off_at == day(max(today, 365))
  }
}

// Checks a job of Ada's on day 1, and fails the test if that takes more than `memory`.
fn cause_within(memory: Int, recorded: [Endorsement], until: Int) -> Cause? {
  (stored, site) = (store_of(recorded), site_of())
  tasks.isolated(limits: tasks.Limits { memory }, () => {
    var watch = Watch(stored, site, no_bans(), day(1))
    watch.danger_to("job", Run { person: ada, started_at: day(0), expected_end: day(until) })?.cause
  })
}

// What "/cern/bad" and its friends record, in layers, with no endorsement of a person.
fn random_heap(edit rng: Rng) -> List<Endorsement> {
  (layers, width, padding) = (1 + rng.below(3), 1 + rng.below(4), "y".repeat(rng.below(240)))
  prefixes: List<names.Prefix> = ["/", "/cern", ada, "/cern/y{padding}"]
  var heap = List<Endorsement>(), issuers: List<names.Name> = ["/cern/bad"]
  for layer in 0..layers {
    subjects = List.filled_by<names.Name>(width, i => "/cern/x{layer}{i}{padding}")
    for length in 1..=32 {
      for subject in subjects {
        (issuer, prefix) = (model.pick(edit rng, issuers), model.pick(edit rng, prefixes[..3]))
        heap.push(delegate(issuer, subject, 100, prefix: prefix, max_length: length))
      }
    }

    issuers = subjects
  }

  for _ in 0..500 {
    (issuer, prefix) = (model.pick(edit rng, issuers), model.pick(edit rng, prefixes))
    heap.push(delegate(issuer, "/cern/y{padding}", 100, prefix: prefix, max_length: 1))
  }

  match rng.below(3) {
    0 => heap.reverse()
    1 => rng.shuffle(edit heap)
    else => {}
  }

  heap
}

test "a check takes under 2 KB an endorsement, whatever their names, prefixes and order" (
  seed: Int,
) {
  var rng = random.new(seed)
  link = delegate("/root", "/cern/bad", 100, prefix: "/cern")
  first = if rng.below(2) == 0 { link } else { withdrawn(link) }
  recorded = [first, vouch("/root", 30)] + random_heap(edit rng)
  expect cause_within(2000 * recorded.size, recorded, until: 40) == :expiry
}

test "what's recorded for other prefixes takes up none of a check's memory" (seed: Int) {
  var rng = random.new(seed)
  var recorded: List<Endorsement> = [
    delegate("/root", "/cern/ca", 30, prefix: model.pick<names.Prefix>(edit rng, ["/", "/cern"])),
    vouch("/cern/ca", 99),
  ]

  prefixes: List<names.Prefix> = ["/fnal", "/cern/cms", "/cern/at", "{ada}/x"]
  for i in 0..500 {
    issuer = model.pick<Text>(edit rng, ["/root", "/cern/ca"])
    (from, prefix) = (30 * rng.below(12), model.pick(edit rng, prefixes))
    recorded.push(delegate(issuer, "/cern/lab{i}", from + 30, from, "{prefix}/{rng.below(99)}"))
  }

  expect cause_within(100_000, recorded, until: 40) == :expiry
}

test "other labs' renewals don't slow a start or a page" {
  set_time_limit(120s)
  (max_length, per_watch) = (each(1, 32), each(1, 4000))
  roots = List.filled_by(50, i => "/c{i}")
  labs = List.filled_by<names.Name>(4000, i => "{roots[i % 50]}/lab{i}")
  var stored = state.State {}.endorsements
  for i, lab in labs {
    for month in 0..12 {
      (issuer, from) = (roots[i % 50], 30 * month)
      stored.insert("{lab} {month}", delegate(issuer, lab, from + 30, from, lab, max_length))
    }

    stored.insert("{lab} person", vouch(lab, 300, person: "{lab}/person"))
  }

  site = site_of(roots)
  for group in labs.chunks(per_watch) {
    var watch = Watch(stored, site, no_bans(), day(0))
    for lab in group {
      run = Run { person: "{lab}/person", started_at: day(0), expected_end: day(2) }
      expect watch.danger_to("job", run) is none
    }
  }
}

// Loading the heap would take several times the limit, so no size of heap could stop these.
test "an authority that's shut out costs nothing to someone who has a chain without it" (
  seed: Int,
) {
  var rng = random.new(seed), filled = state.State {}

  // Ada's own chains last until day 30. From day 5 they need a lab, which may be banned until then.
  var recorded = [vouch("/root", 5), delegate("/root", "/cern/lab", 99)] + random_heap(edit rng)
  for from in 0..30 { recorded.push(vouch("/cern/lab", from + 1, from)) }
  if rng.below(2) == 0 {
    filled.bans.insert(("site", "1"), ban(:authority("/cern/lab"), 5))
  }

  for _ in 0..1000 { recorded.push(vouch("/cern/bad", 99)) }

  // The heap hangs from a root of its own, which the site's other root also endorses.
  (until, link) = (6 + rng.below(35), delegate("/cern/ca", "/cern/bad", 99))
  recorded.push(delegate("/root", "/cern/ca", 99))
  if rng.below(3) == 0 {
    recorded.push(withdrawn(link))
  } else {
    recorded.push(link)
    target = model.pick<Text>(edit rng, ["/cern/ca", "/cern/bad"])
    ends = model.pick<Int?>(edit rng, [none, 31, if until <= 30 { 6 + rng.below(25) } else { 99 }])
    filled.bans.insert(("site", "2"), ban(:authority(target), ends))
  }

  filled.endorsements = store_of(recorded)
  (saved, end) = (filled, day(until))
  site = site_of(["/root", "/cern/ca"])
  tasks.isolated(limits: tasks.Limits { memory: 150_000 }, () => {
    new = Run { person: ada, started_at: day(1), expected_end: end }
    expect admissions.admit(saved.endorsements, site, saved.bans_at("site"), new) is :admitted(it)
      and it.danger?.cut_off_at == if end > day(30) { day(30) } else { none }

    // This one started before the ban or the withdrawal.
    running = Run { person: ada, started_at: day(0), expected_end: min(end, day(30)) }
    var watch = Watch(saved.endorsements, site, saved.bans_at("site"), day(1))
    expect watch.danger_to("0", running) is none
  })
}

test "thousands of banned authorities don't slow the explaining of other people's dangers" {
  var saved = state.State {}
  people = List.filled_by<names.Name>(5000, i => "/person{i}")
  for i, person in people {
    saved.endorsements.insert("lab {i}", delegate("/root", "/lab{i}", 99))
    saved.bans.insert(("site", "0 {i}"), ban(:authority("/lab{i}"), until: 9 + i))
    saved.endorsements.insert(person, vouch("/root", 3, person: person))
  }

  site = site_of()
  var watch = Watch(saved.endorsements, site, saved.bans_at("site"), day(1))
  for person in people {
    run = Run { person, started_at: day(0), expected_end: day(5) }
    expect watch.danger_to("1", run)?.cause == :expiry
  }
}
