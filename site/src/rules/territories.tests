expect adjoining(0) == [1, 16]
expect adjoining(17) == [18, 34, 33, 16, 1, 2]
expect adjoining(33) == [34, 49, 48, 32, 16, 17]
expect adjoining(count - 1) == [count - 2, count - 17]

test "a territory is its neighbors' neighbor, and never its own" {
  territory = each(0..count)
  expect not adjoining(territory).has(territory)
  expect adjoining(territory).all(other => adjoining(other).has(territory))
}

test "each border is listed once" {
  expect all_borders().size == (columns - 1) * rows + (2 * columns - 1) * (rows - 1)
}
