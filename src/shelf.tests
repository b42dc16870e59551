test "the shelf holds a billion of a part, and no more" {
  var shelf = Shelf()
  shelf.stock.put("screw", Stock { on_hand: 999_999_999 })
  shelf.deliver(Map.of_pairs([("screw", 1)]))
  expect shelf.free("screw") == 1_000_000_000
  expect shelf.deliver(Map.of_pairs([("screw", 1)])) fails :too_many_parts
}
