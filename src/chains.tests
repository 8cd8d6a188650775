import ./bans { no_bans }
import ./samples { ada, day, delegate, graph_of, vouch, withdrawn }

// Describes Ada's chain by its links' positions, and the day that it ends.
fn found(recorded: [Endorsement], on: Int = 0) -> Text {
  chain = longest_lasting(graph_of(recorded), Query { person: ada, at: day(on), bans: no_bans() })
    else return "none"
  "{chain.links.map(link => link.id).join(" ")} until {chain.ends_at.seconds() / 86_400}"
}

test "a chain goes from a root to the person" {
  expect found([]) == "none"
  expect found([vouch("/root", 5)]) == "0 until 5"
  expect found([vouch("/stranger", 5)]) == "none"
  expect found([vouch("/root", 5, person: "/cern/atlas/bo")]) == "none"
}

test "a person and an authority with the same name aren't confused" {
  expect found([delegate("/root", ada, 5)]) == "none"
  expect found([vouch("/root", 5, person: "/cern"), vouch("/cern", 5)]) == "none"
}

test "a chain ends with its earliest link, wherever that is" {
  (a, b, c) = each((3, 8, 9), (8, 3, 9), (9, 8, 3))
  expect found([delegate("/root", "/a", a), delegate("/a", "/b", b), vouch("/b", c)])
    == "0 1 2 until 3"
}

test "a link is in force from its start until just before its end" {
  recorded = each(
    [delegate("/root", "/a", 4, from: 2), vouch("/a", 9)],
    [delegate("/root", "/a", 9), vouch("/a", 4, from: 2)],
  )
  expect found(recorded, on: each(2, 3)) == "0 1 until 4"
  expect found(recorded, on: each(1, 4)) == "none"
}

test "a lower link can't widen a prefix" {
  below = [delegate("/cern", "/cern/cms", 9, prefix: "/"), vouch("/cern/cms", 9)]
  expect found(below + [delegate("/root", "/cern", 9, prefix: "/cern")]) == "2 0 1 until 9"
  expect found(below + [delegate("/root", "/cern", 9, prefix: "/cern/cms")]) == "none"
}

test "a lower link can't extend a length limit" {
  below = [delegate("/a", "/b", 9, max_length: 32), vouch("/b", 9)]
  expect found(below + [delegate("/root", "/a", 9, max_length: 2)]) == "2 0 1 until 9"
  expect found(below + [delegate("/root", "/a", 9, max_length: 1)]) == "none"
}

test "a limit higher up can force a way down that ends sooner" {
  below = [
    vouch("/hub", 3),
    delegate("/hub", "/cern/ca", 5),
    vouch("/cern/ca", 9),
    delegate("/hub", "/fnal/ca", 8),
    vouch("/fnal/ca", 9),
  ]
  expect found(below + [delegate("/root", "/hub", 9)]) == "5 3 4 until 8"
  expect found(below + [delegate("/root", "/hub", 9, prefix: "/cern")]) == "5 1 2 until 5"
  expect found(below + [delegate("/root", "/hub", 9, max_length: 1)]) == "5 0 until 3"
}

test "a tie goes to the chain with the fewest links" {
  recorded = [delegate("/root", "/a", 3), delegate("/a", "/b", 9), vouch("/b", 9), vouch("/a", 4)]
  expect found(recorded) == "0 3 until 3"
}

test "a withdrawal falls back to another chain" {
  gone = [withdrawn(delegate("/root", "/a", 9)), vouch("/a", 9)]
  expect found(gone) == "none"
  expect found(gone + [vouch("/root", 2)]) == "2 until 2"
}

test "authorities that all endorse each other don't stall the search" {
  var recorded: List<Endorsement> = [vouch("/0", 9), delegate("/root", "/39", 9)]
  for a in 0..40 {
    for b in 0..40 { recorded.push(delegate("/{a}", "/{b}", 7)) }
  }

  expect found(recorded) == "1 {2 + 39 * 40} 0 until 7"
}

test "the largest length limit allows 32 more links" {
  count = each(32, 33)
  var recorded: List<Endorsement> = [delegate("/root", "/1", 9), vouch("/{count}", 9)]
  for i in 1..count { recorded.push(delegate("/{i}", "/{i + 1}", 9)) }
  expect (found(recorded) == "none") == (count == 33)
}
