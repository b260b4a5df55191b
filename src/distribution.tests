test "a score that no guess gets isn't listed" {
  var distribution = Distribution()
  distribution.add(3, nat(0))
  expect distribution.ways.is_empty()
}
