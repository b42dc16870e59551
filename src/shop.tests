// These tests break the rules in `Shop.rules` on purpose, which the commands never do.

// Returns whether the rules allow this edit of a shop whose job "t1" is open and "t2" is closed.
fn is_allowed(make_edit: fn(edit Shop)) -> Bool {
  now = Moment.epoch()
  var before = Shop()
  for ticket in ["t1", "t2"] { before.add(ticket, "phone", now) }
  _ = before.cancel("t2", none, Times { now, lease_ends: now, keep_ends: now })

  var after = copy before, tx = saved_state.fake_tx("", now)
  make_edit(edit after)
  saved_state.run_rules(before, after, edit tx)
  tx.broken_rule is none
}

test "a job can't be removed" { expect not is_allowed(shop => shop.jobs.remove("t1")) }

test "an open job can change, and a closed one can't" {
  expect is_allowed(shop => shop.jobs.put("t1", Job(1, "laptop", Moment.epoch())))
  expect not is_allowed(shop => shop.jobs.put("t2", Job(2, "phone", Moment.epoch())))
}
