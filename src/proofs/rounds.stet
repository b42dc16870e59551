// Lemmas which show that jobs take the same ways from two equal supplies.
part of shopping

proof fn same_nearest(ways: [Way], one: pure fn(Part) -> Int, other: pure fn(Part) -> Int) {
  require every part: Part { one(part) == other(part) }
  claim nearest(ways, one) == nearest(ways, other)
}

proof fn same_taken(jobs: [List<Way>], one: pure fn(Part) -> Int, other: pure fn(Part) -> Int) {
  require every part: Part { one(part) == other(part) }
  claim identical(taken(jobs, one), taken(jobs, other))

  ways = jobs.last() else return
  older = jobs[..jobs.size - 1]
  same_taken(older, one, other)
  earlier = taken(older, one)
  same_nearest(
    ways,
    part => one(part) - used(earlier, part),
    part => other(part) - used(earlier, part),
  )
}

proof fn next_round(shop: Shop, jobs: [List<Way>], rounds: Int, supply: pure fn(Part) -> Int) {
  require rounds >= 0, every part: Part { supply(part) == supply_after(shop, jobs, rounds, part) }
  claim every part: Part {
    supply_after(shop, jobs, rounds + 1, part)
      == max(supply_after(shop, jobs, rounds, part), used(taken(jobs, supply), part))
  }

  earlier = first_rounds(shop, jobs, rounds)
  same_taken(jobs, supply, part => topped_up(shop, earlier, part))
}
