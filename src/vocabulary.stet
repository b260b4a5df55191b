// The words that an exercise offers, and the hints that rule some of them out.
import ./board { Copies }
import ./outline { Line }

// `words` has no repeats, and a word's number is its position there.
pub type Vocabulary {
  pub readonly words: List<Text> = [],
  pub readonly copies: List<Copies> = [],
  numbers: Map<Text, Size> = Map(),
  groups: Map<Text, List<Int>> = Map(),
}

// The groups come from those of the exercise's `lines` that begin with `group`.
pub fn Vocabulary.new(offered: [Text], lines: [Line]) -> Vocabulary {
  var vocabulary = Vocabulary {}
  for word in offered {
    if vocabulary.numbers.get(word) is some(number) {
      vocabulary.copies[number] += 1
    } else {
      vocabulary.numbers[word] = vocabulary.words.size
      vocabulary.words.push(word)
      vocabulary.copies.push(1)
    }
  }

  for line in lines {
    name = line.key.strip_prefix("group ") else continue
    if vocabulary.numbers.has(name) or vocabulary.groups.has(name) {
      fail line.mistake("`{name}` is already a word or a group")
    }

    members = vocabulary.named(line, line.items())
    vocabulary.groups[name] = Set.of(members).keys()
  }

  vocabulary
}

pub fn Vocabulary.number(self, line: Line, word: Str) -> Size {
  @numbers.get(word) else fail line.mistake("`{word}` isn't one of this exercise's words")
}

// The numbers of these words, and of the words in these groups.
pub fn Vocabulary.named(self, line: Line, names: [Text]) -> List<Int> {
  var numbers = List<Int>()
  for name in names {
    if @groups.get(name) is some(members) {
      numbers.extend(members)
    } else {
      numbers.push(@number(line, name))
    }
  }

  numbers
}

// Applies a hint that begins with `only` or `not` to the words that fit somewhere. It mustn't rule
// out any of `answers`, which are right there.
pub fn Vocabulary.rule_out(self, hint: Line, answers: [Size], edit fits: [Bool]) {
  var is_listed = List.filled(@words.size, false)
  for number in @named(hint, hint.items()) { is_listed[number] = true }
  keeps_listed = hint.key.starts_with("only")
  for number, word in @words {
    if is_listed[number] == keeps_listed { continue }
    if answers.has(number) {
      fail hint.mistake("this hint rules out `{word}`, which is a right answer")
    }

    fits[number] = false
  }
}

pub fn Vocabulary.all_fit(self) -> List<Bool> { List.filled(@words.size, true) }
