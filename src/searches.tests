import sim

// Returns how many parts were done, of a search whose parts each keep this many KB, in 2 MB.
fn parts_done(sizes: [Int]) -> Int {
  run_what_fits(5s, 2 << 20, allowance => {
    var kept = List<List<u8>>()
    with Budget = copy allowance {
      for size in sizes {
        if not kept.is_empty() and Budget.ask() is not :granted { break }
        kept.push(List.filled(1000 * size, u8(0)))
      }
    }

    kept.size
  })
}

test "a search that runs out of memory does fewer parts, and only fails if its first won't fit" {
  sim.allow_panics(10)
  expect parts_done(List.filled(1200, 1)) == 1200
  expect parts_done(List.filled(9000, 1)) == 1001
  expect parts_done(List.filled(1000, 10)) == 31
  expect parts_done([1, 9000]) == 1
  expect parts_done([9000, 1]) fails error.Error { status: 503, .. }
}
