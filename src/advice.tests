import random
import ./helpers { TestShop }

fn shop_with(stock: Str, conditions: [Text]) -> TestShop {
  var shop = TestShop {}
  shop.send_all("desk", ["DELIVER n1 {stock}"])
  for i, condition in conditions { shop.park_new("ann", "t{i}", condition) }
  shop
}

test "purchases are ranked by the jobs that they wake, and then by their size" {
  var shop = shop_with("screw", ["a | b", "b", "4*screw", "c & d", "e & @approved"])
  expect shop.send("desk", "ADVISE")
    == "OK 3\nb quantity=2 wakes=2\na quantity=1 wakes=1\nscrew quantity=3 wakes=1"
  expect shop.send("desk", "ADVISE 1") == "OK 2\na quantity=1 wakes=1\nb quantity=1 wakes=1"
  expect shop.send("desk", "ADVISE 0") == "ERR bad_count"
}

test "jobs that compete for another part aren't all counted" {
  var shop = shop_with("battery", ["screen & battery", "screen & battery", "screen & battery"])
  expect shop.send("desk", "ADVISE") == "OK 1\nscreen quantity=1 wakes=1"
}

test "a smaller purchase can wake more jobs than a large one" {
  var shop = shop_with("a b", ["5*screw & a & b", "screw & a", "screw & b"])
  expect shop.send("desk", "ADVISE") == "OK 1\nscrew quantity=2 wakes=2"
}

test "no purchase is suggested that's too large for one delivery" {
  var shop = shop_with("a", ["10000*screw", "10000*screw"])
  expect shop.send("desk", "ADVISE") == "OK 1\nscrew quantity=10000 wakes=1"
}

test "only the ten best purchases are listed" {
  var shop = shop_with("a", List.filled_by(11, i => "p{i}"))
  expect shop.send("desk", "ADVISE").starts_with("OK 10\n")
}

test "the best quantity is found however many worse ones lie above it" {
  // Each of these takes the only `a` and `b` if there are enough screws, and so wakes alone.
  greedy = List.filled_by(40, i => "{10_000 - 200 * i}*screw & a & b")
  var shop = shop_with("a b", greedy + ["700*screw & a", "800*screw & b"])
  expect shop.send("desk", "ADVISE") == "OK 1\nscrew quantity=1500 wakes=2"
  expect shop.send("desk", "ADVISE 1499") == "OK 1\nscrew quantity=700 wakes=1"
}

test "a job that's left with only the last of its 64 ways is counted" {
  choices = "screen" + " & (a | b)".repeat(6)
  var shop = shop_with("6*a 6*b", List.filled(3, choices))
  expect shop.send("desk", "ADVISE") == "OK 1\nscreen quantity=2 wakes=2"
}

// ## Against real deliveries

const part_names: List<Text> = ["a", "b", "c", "d", "e"]

// Every count is a whole number of packs, so a part of a pack can't make a difference.
fn random_items(edit rng: random.Rng, pack: Int) -> List<Text> {
  List.filled_by(1 + rng.below(3), _ => {
    "{(1 + rng.below(12)) * pack}*{part_names[rng.below(part_names.size)]}"
  })
}

fn random_condition(edit rng: random.Rng, pack: Int) -> Text {
  List.filled_by(1 + rng.below(3), _ => "({random_items(edit rng, pack).join(" & ")})").join(" | ")
}

fn count_woken(shop: TestShop, part: Str, quantity: Int) -> Int {
  var trial = copy shop
  trial.send("desk", "DELIVER trial {quantity}*{part}").count(" woken ")
}

test "the advice is the best of all the deliveries that could be made" (seed: u64) {
  set_time_limit(120s)
  var rng = random.new(seed), shop = TestShop {}
  pack = [1, 13, 250][rng.below(3)]
  packs = 1 + rng.below(40)
  for i in 0..16 {
    shop.park_new("ann", "t{99 - i}", random_condition(edit rng, pack))
  }

  for i in 0..4 {
    shop.send_all("desk", ["DELIVER n{i} {random_items(edit rng, pack).join(" ")}"])
  }

  best = part_names.map(part => {
    List
      .filled_by(packs, i => {
        quantity = (i + 1) * pack
        (-count_woken(shop, part, quantity), quantity, copy part)
      })
      .sorted()[0]
  })

  expect shop.send("desk", "ADVISE {packs * pack}").lines()[1..].join("\n")
    == best
      .filter(it => it.0 < 0)
      .sorted()
      .map(((wakes, quantity, part)) => "{part} quantity={quantity} wakes={-wakes}")
      .join("\n")
}
