test "the shelf holds a billion of a part, and no more" {
  var shelf = Shelf()
  shelf.stock.put("screw", Stock { on_hand: 999_999_999 })
  shelf.deliver("n1", none, Map.of_pairs([("screw", 1)]), Moment.epoch())
  expect shelf.free("screw") == 1_000_000_000
  expect shelf.deliver(
    "n2",
    none,
    Map.of_pairs([("screw", 1)]),
    Moment.epoch(),
  ) fails :too_many_parts
}
