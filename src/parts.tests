import ./samples { groceries, home, part, transport }

test "an amount is shared out in proportion, and no cent is lost" {
  like = [part(groceries, 30), part(home, 20)]
  expect share_out(50, like) == like
  expect share_out(-10, like) == [part(groceries, -6), part(home, -4)]

  thirds = [part(groceries, 5), part(transport, 5), part(home, 5)]
  expect share_out(1, thirds) == [part(groceries, 0.34), part(transport, 0.33), part(home, 0.33)]
  expect share_out(7, [part(home, 0)]) == [part(home, 7)]
}

test "the largest amounts can be shared out" {
  like = [part(groceries, 9_999_999_999.98), part(home, 0.01)]
  expect share_out(9_999_999_999.99, like) == like
}
