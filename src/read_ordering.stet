// Reads a sentence to put in order. Each place in it is a blank, and its words are the bank.
import unicode
import ./board { Blank, Board }
import ./exercise { Exercise }
import ./outline { Line, Section, check_keys, setting }
import ./score_line
import ./vocabulary { Vocabulary }

pub const keys: List<Str> = [
  "sentence",
  "only first",
  "not first",
  "only last",
  "not last",
  "only at PLACE",
  "not at PLACE",
  "only after WORD",
  "not after WORD",
  "group NAME",
  "score",
]

pub fn read(section: Section) -> Exercise {
  check_keys(section.lines, keys)
  sentence = section.required("sentence")
  pieces = sentence.items()
  vocabulary = Vocabulary(pieces, section.lines)
  answers = pieces.map(piece => vocabulary.number(sentence, piece))

  var fits = List.filled(answers.size, vocabulary.all_fit()), clashes = Set<(Int, Int)>()
  for line in section.lines {
    ("only" | "not", some(position)) = line.key.cut(' ') else continue
    if position.strip_prefix("after ") is some(name) {
      clashes.add_all(read_clashes(line, name, vocabulary, answers))
    } else {
      place = read_place(line, position, answers.size)
      vocabulary.rule_out(line, [answers[place]], edit fits[place])
    }
  }

  blanks =
    List.filled_by(answers.size, place => Blank { answers: [answers[place]], fits: fits[place] })
  Exercise {
    title: section.heading.value,
    line: section.heading.number,
    task: :each_word_once(Board { copies: vocabulary.copies, blanks, clashes }),
    credit: score_line.read(section.lines) else :per_answer(1, 0),
  }
}

pub fn check_pieces(section: Section) {
  sentence = setting(section.lines, "sentence") else return
  pieces = sentence.items()
  if sentence.is_cut_at_spaces() and pieces.first_where(piece => is_wordless(piece)) is some(mark) {
    fail sentence.mistake(
      "`{mark}` has no letter or digit in it. Separate the pieces with bars (`|`)"
    )
  }

  if pieces.size == 1 {
    fail sentence.mistake(
      "this sentence is just one piece, so every guess would be right. Separate the pieces by `|`"
    )
  }
}

// Some scripts have digits that aren't decimal ones, such as the Han 〇 and the Ethiopic ፩.
fn is_wordless(piece: Str) -> Bool {
  not piece.chars.any(
    c => unicode.is_letter(c)
      or unicode.category(c) is :decimal_number | :letter_number | :other_number
  )
}

// Reads a hint about what may directly follow the word or the group with this name.
fn read_clashes(hint: Line, name: Str, vocabulary: Vocabulary, answers: [Size]) -> Set<(Int, Int)> {
  var clashes = Set<(Int, Int)>()
  for first in vocabulary.named(hint, [name]) {
    var right_followers = List<Size>(), follows = vocabulary.all_fit()
    for place in 1..answers.size {
      if answers[place - 1] == first { right_followers.push(answers[place]) }
    }

    vocabulary.rule_out(hint, right_followers, edit follows)
    for second, may_follow in follows {
      if not may_follow { clashes.add((first, second)) }
    }
  }

  clashes
}

// The tutor counts places from 1, and the result counts from 0.
fn read_place(line: Line, position: Str, places: Int) -> Int {
  if position == "first" { return 0 }
  if position == "last" { return places - 1 }
  if position.trim_prefix("at ").to_int() is some(place) and 1 <= place <= places {
    return place - 1
  }

  fail line.mistake("the place has to be a number from 1 to {places}")
}
