import ./fraction { nat }

test "the counts match trying every set of ticks" {
  right = each(1..4)
  wrong = each(0..4)
  fewest = each(1..=right)
  most = each(right..=right + wrong)

  // Each bit is an option, and the low ones are right.
  var tallies = List<Tally>()
  for ticks in 0..(1 << (right + wrong)) {
    hits = u64(ticks % (1 << right)).count_ones()
    slips = u64(ticks >> right).count_ones()
    if fewest <= hits + slips <= most {
      tallies.push(Tally { right: hits, wrong: slips, missed: right - hits })
    }
  }

  var budget = Budget(line: 1)
  counts = Selection { right, wrong, fewest, most }.count(edit budget)
  for (tally, ways) in counts { expect ways == nat(tallies.count(other => other == tally)) }
  for tally in tallies { expect counts.count(((listed, _)) => listed == tally) == 1 }
}
