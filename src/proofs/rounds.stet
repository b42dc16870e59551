// Lemmas which show when jobs take the same ways from two different supplies.
part of shopping

// The most of a part that any of these ways needs.
spec fn largest_need(ways: [Way], part: Part) -> Int {
  claim result >= 0 and every way in ways { count_in(way, part) <= result }
  claim result == 0 or any way in ways { count_in(way, part) == result }

  last = ways.last() else return 0
  max(largest_need(ways[..ways.size - 1], part), count_in(last, part))
}

spec fn most_taken(jobs: [List<Way>], part: Part) -> Int {
  claim result >= 0

  last = jobs.last() else return 0
  most_taken(jobs[..jobs.size - 1], part) + largest_need(last, part)
}

// Whether they're the same to jobs that take no more than `most`.
spec fn are_alike(one: Int, other: Int, most: Int) -> Bool {
  min(max(one, 0), most) == min(max(other, 0), most)
}

proof fn takes_at_most(jobs: [List<Way>], supply: pure fn(Part) -> Int) {
  claim every part: Part {
    0 <= used(taken(jobs, supply), part) <= most_taken(jobs, part)
  }

  if not jobs.is_empty() { takes_at_most(jobs[..jobs.size - 1], supply) }
}

proof fn same_nearest(ways: [Way], one: pure fn(Part) -> Int, other: pure fn(Part) -> Int) {
  require every part: Part { are_alike(one(part), other(part), largest_need(ways, part)) }
  claim nearest(ways, one) == nearest(ways, other)

  prove every way in ways { lack(way, one) == lack(way, other) } by {
    prove every item in way.parts.entry_list() {
      item.value == count_in(way, item.key) and item.value <= largest_need(ways, item.key)
    }
  }
}

// Younger jobs take what they would from anything that's like what the older ones leave.
proof fn carries_on(
  older: [List<Way>],
  younger: [List<Way>],
  supply: pure fn(Part) -> Int,
  left: pure fn(Part) -> Int,
) {
  require every part: Part {
    are_alike(
      left(part),
      supply(part) - used(taken(older, supply), part),
      most_taken(younger, part),
    )
  }

  claim identical(taken(older + younger, supply), taken(older, supply) + taken(younger, left))

  if younger.is_empty() { return }
  rest = younger[..younger.size - 1]
  carries_on(older, rest, supply, left)
  takes_at_most(rest, left)
  from_start = taken(older + rest, supply)
  from_left = taken(rest, left)

  same_nearest(
    younger[rest.size],
    part => supply(part) - used(from_start, part),
    part => left(part) - used(from_left, part),
  )
}

proof fn same_taken(jobs: [List<Way>], one: pure fn(Part) -> Int, other: pure fn(Part) -> Int) {
  require every part: Part { are_alike(one(part), other(part), most_taken(jobs, part)) }
  claim identical(taken(jobs, one), taken(jobs, other))

  carries_on([], jobs, one, other)
}

proof fn next_round(shop: Shop, jobs: [List<Way>], rounds: Int, supply: pure fn(Part) -> Int) {
  require rounds >= 0,
    every part: Part {
      are_alike(supply(part), supply_after(shop, jobs, rounds, part), most_taken(jobs, part))
    }

  claim every part: Part {
    supply_after(shop, jobs, rounds + 1, part)
      == max(supply_after(shop, jobs, rounds, part), used(taken(jobs, supply), part))
  }

  earlier = first_rounds(shop, jobs, rounds)
  same_taken(jobs, supply, part => topped_up(shop, earlier, part))
}
