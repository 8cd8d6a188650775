import random
import ./model
import ./samples { ada, day, graph_of }

test "a Watch agrees with a fresh forecast from every endorsement" (seed: Int) {
  var rng = random.new(seed), state = State {}
  world = model.random_world(edit rng)
  for id, endorsement in world.recorded { state.endorsements.insert("{id}", endorsement) }
  graph = graph_of(world.recorded, world.roots)

  now = day(rng.below(model.last_day))
  var watch = Watch(state, Site { name: "Tier 1", operator: "ann", roots: world.roots }, now)
  for until in 0..=model.last_day {
    for person in [ada, "/cern/atlas/bo"] {
      run = Run { person, started_at: day(0), expected_end: day(until) }
      expect watch.danger_to(state, run)?.cut_off_at
        == forecast.danger_to(run, graph, now)?.cut_off_at
    }
  }
}
