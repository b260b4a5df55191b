import random

test "earlier blanks make way, down a chain" {
  var key = AnswerKey([1, 1, 1])
  expect key.add([1, 2]) and key.add([0, 1]) and key.sheet == [1, 0]
  expect key.add([0]) and key.sheet == [2, 1, 0]
  expect not key.add([0, 1, 2]) and key.sheet == [2, 1, 0]
}

// Tries every answer in every blank.
fn can_all_be_right(blanks: [List<Size>], left: [Int]) -> Bool {
  answers = blanks.first() else return true
  answers.any(word => {
    var after = copy left
    after[word] -= 1
    after[word] >= 0 and can_all_be_right(blanks[1..], after)
  })
}

test "a blank is refused just if no sheet gets it right with those before it" {
  var rng = random.new(each(0..500))
  words: List<Size> = List.filled_by(rng.between(3, 6), word => word)
  copies: List<Copies> = words.map(_ => 1 + rng.below(3) / 2)
  var key = AnswerKey(copies), blanks = List<List<Size>>()
  for _ in 0..9 {
    answers = rng.sample(words, rng.between(1, 3))
    is_possible = can_all_be_right(blanks + [answers], copies.map(count => Int(count)))
    expect key.add(answers) == is_possible
    if is_possible { blanks.push(answers) }

    expect key.sheet.size == blanks.size
    for at, word in key.sheet {
      expect blanks[at].has(word) and key.sheet.count(other => other == word) <= copies[word]
    }
  }
}
