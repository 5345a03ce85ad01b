import ./fixtures

test "a benefit is reduced only as far as the minimum" {
  policy = fixtures.policy()
  expect policy.reduce(3000, 2699.99) == 300.01
  expect policy.reduce(3000, 2700.01) == 300
  expect policy.reduce(3000, 9000) == 300
}

test "whole dollars drop the cents once, after every offset" {
  policy = Policy { ..fixtures.policy(), whole_dollars: true }
  expect policy.due(3000.99, []) == 3000
  expect policy.due(3000, [0.01]) == 2999
  expect policy.due(3000, [0.50, 0.50]) == 2999
  expect fixtures.policy().due(3000, [0.50, 0.25]) == 2999.25
}

test "dropping the cents stops at a minimum that has cents" {
  policy = Policy { ..fixtures.policy(), minimum: 420.50, whole_dollars: true }
  expect policy.due(421, []) == 421
  expect policy.due(420.99, []) == 420.50
  expect policy.due(100, []) == 420.50
  expect policy.due(3000, [9000]) == 420.50
}
