// Pages through a list that needs a minute or more of searches. README.md says how to run it.
import /test/tangled_lists

fn main() { tangled_lists.check_tangled_sites(people: 60) }
