fn chance_of(text: Str) -> Text? { Limit.read(text).map(limit => limit.chance.exact()) }

expect chance_of("5%") == "1/20"
expect chance_of("0.1 %") == "1/1000"
expect chance_of("0%") == "0"
expect chance_of("100%") == "1"
expect chance_of("1 in 24") == "1/24"
expect Limit.read("5%") == Limit.usual()

test "a limit that's unclear or out of range is refused" {
  expect chance_of(
    each("", "%", "5", "0.05", "-5%", "100.01%", "1.2.3%", "1 in 0", "3 in 2", "1 in")
  ) is none
}
