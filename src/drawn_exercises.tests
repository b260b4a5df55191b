// Draws an exercise as a tutor would write it, and marks every answer sheet by hand. This follows
// README.md and shares no code with the program, so that one slip can't be in both.
import random { Rng }

pub data Drawn {
  heading: Text,
  lines: List<Text>,
  scores: List<Int>,  // What each sensible sheet gets. This and the next two are in hundredths.
  full_marks: Int,
  amounts: List<Int>,  // Those in the scoring rule.
  pays_to_tick_all: Bool = false,
  // A selection's scores, for each possible number of ticks.
  by_ticks: Map<Int, List<Int>> = Map(),
  permits_reuse: Bool = false,
  by_word: List<List<Int>> = [],  // With reuse, the scores for each word that may be picked.
  bad_hints: List<Text>,  // Each would rule out a right answer, if it were added as the last line.
}

const dictionary: List<Text> = [
  "el", "El", "la", "niño", "él", "pan.", "las uvas", "sí,", "y/o", "l'eau", "a-t-il", "fin",
  "effet",
]

pub fn draw_exercise(edit rng: Rng) -> Drawn {
  words = rng.sample(dictionary, rng.between(2, 7))
  match rng.below(5) {
    0 | 1 => draw_bank(edit rng, words)
    2 | 3 => draw_ordering(edit rng, words)
    else => draw_selection(edit rng, words)
  }
}

pub fn pick<T: Copy>(edit rng: Rng, choices: [T]) -> T { choices[rng.below(choices.size)] }

// As in "0.25" or "3".
pub fn in_points(hundredths: Int) -> Text {
  "{hundredths / 100}.{(hundredths % 100).zero_pad(2)}".without_trailing_zeros()
}

// ---- Scoring rules

// It gives points for each answer if it has no bands. A band is the most mistakes, and its points.
data Rule {
  lines: List<Text> = [],
  reward: Int = 0,
  penalty: Int = 0,
  bands: List<(Int, Int)> = [],
}

fn draw_rule(edit rng: Rng, usual_penalty: Int) -> Rule {
  reward = pick(edit rng, [100, 100, 200, 50, 150, 30, 7])
  penalty = pick(edit rng, [100, 50, 25, 300, 0])
  per_right = "score: {in_points(reward)} per right"
  match rng.below(4) {
    0 => Rule { reward: 100, penalty: usual_penalty }
    1 => Rule { lines: [per_right], reward }
    2 => Rule { lines: ["{per_right}, {in_points(penalty)} off per wrong"], reward, penalty }
    else => {
      var bands = List<(Int, Int)>(), clauses = List<Text>()
      for mistakes in rng.sample([0, 1, 2, 3], rng.between(1, 3)).sorted() {
        points = reward * (4 - mistakes)
        bands.push((mistakes, points))
        clauses.push(
          in_points(points) + match mistakes {
            0 => " if all right"
            1 => " if at most 1 mistake"
            else => " if at most {mistakes} mistakes"
          }
        )
      }

      Rule { lines: ["score: {clauses.join(", ")}"], bands }
    }
  }
}

fn Rule.score(self, right: Int, wrong: Int, missed: Int = 0) -> Int {
  for (most_mistakes, points) in @bands {
    if wrong + missed <= most_mistakes { return points }
  }

  max(right * @reward - wrong * @penalty, 0)
}

fn Rule.amounts(self) -> List<Int> { @bands.map(band => band.1) + [@reward, @penalty] }

fn Rule.mark_blanks(self, sheet: [Text], answers: [List<Text>]) -> Int {
  var right = 0
  for at, word in sheet {
    if answers[at].has(word) { right += 1 }
  }

  @score(right, answers.size - right)
}

// ---- Groups and hints

// What a hint can name: each word, which stands for itself, and each group.
data Names { words: List<Text>, meanings: Map<Text, List<Text>>, group_lines: List<Text> }

data Hint { verb: Text, list: Text, allowed: List<Text> }

fn Hint.allows(self, words: [Text]) -> Bool { words.all(word => @allowed.has(word)) }

// A group may name the groups above it.
fn draw_names(edit rng: Rng, bank: [Text]) -> Names {
  words = Set.of(bank).keys()
  var names = Names { words, meanings: Map.of(words, word => (word, [word])), group_lines: [] }
  for group in ["feminine", "plural noun", "verb"].first_items(rng.below(4)) {
    members = names.draw_list(edit rng)
    names.group_lines.push("group {group}: {members.join(" | ")}")
    names.meanings[group] = names.spell_out(members)
  }

  names
}

fn Names.draw_list(self, edit rng: Rng) -> List<Text> {
  rng.sample(@meanings.keys(), rng.between(1, min(@meanings.size, 4)))
}

fn Names.spell_out(self, list: [Text]) -> List<Text> { list.flat_map(name => @meanings[name]) }

fn Names.draw_hint(self, edit rng: Rng) -> Hint {
  list = @draw_list(edit rng)
  listed = @spell_out(list)
  if rng.below(2) == 0 {
    Hint { verb: "only", list: list.join(" | "), allowed: listed }
  } else {
    Hint {
      verb: "not",
      list: list.join(" | "),
      allowed: @words.filter(word => not listed.has(word)),
    }
  }
}

// ---- The kinds of exercise

// Every way to lay tiles on the blanks. Two ways that read the same are one sheet.
fn lay_out(tiles: [Text], blanks: Int, permits_reuse: Bool) -> List<List<Text>> {
  if blanks == 0 { return [[]] }
  var sheets = Set<List<Text>>()
  for at, tile in tiles {
    var left = copy tiles
    if not permits_reuse { left.remove(at) }
    for rest in lay_out(left, blanks - 1, permits_reuse) { sheets.add([tile] + rest) }
  }

  sheets.keys()
}

// Each word once, with a few more copies, in any order.
fn draw_tiles(edit rng: Rng, words: [Text]) -> List<Text> {
  var tiles = copy words
  for _ in 0..rng.below(3) { tiles.push(pick(edit rng, words)) }
  rng.shuffle(edit tiles)
  tiles
}

// Puts each block above or below the body, where the format allows either.
fn around(edit rng: Rng, body: [Text], blocks: [List<Text>]) -> List<Text> {
  var lines = copy body
  for block in blocks {
    lines = if rng.below(2) == 0 { block + lines } else { lines + block }
  }

  lines
}

// A blank's word in the answer key, and often some others from the bank, which may repeat it.
fn draw_answers(edit rng: Rng, word: Text, bank: [Text], may_shuffle: Bool) -> List<Text> {
  var answers: List<Text> = [word]
  for _ in 0..pick(edit rng, [0, 0, 0, 1, 1, 3]) { answers.push(pick(edit rng, bank)) }
  if may_shuffle { rng.shuffle(edit answers) }
  answers
}

fn draw_bank(edit rng: Rng, words: [Text]) -> Drawn {
  tiles = draw_tiles(edit rng, words)
  permits_reuse = rng.below(3) == 0
  lists_words = rng.below(3) > 0
  key = if permits_reuse {
    List.filled_by(rng.between(1, 3), _ => pick(edit rng, tiles))
  } else {
    rng.sample(tiles, rng.between(1, min(tiles.size, if lists_words { 4 } else { 5 })))
  }

  bank = if lists_words { tiles } else { key }
  answers = key.map(word => draw_answers(edit rng, word, bank, may_shuffle: lists_words))
  names = draw_names(edit rng, bank)
  var sheets = lay_out(bank, answers.size, permits_reuse), body = List<Text>()
  var bad_hints = List<Text>()
  for at, accepted in answers {
    bad_hints.clear()  // Only the last blank's hints can go last.
    body.push(
      "- {pick(edit rng, ["Es ___.", "note: 1 + 1 is ___", "a | b"])} = {accepted.join(" | ")}"
    )
    for _ in 0..rng.below(4) {
      hint = names.draw_hint(edit rng)
      line = "{hint.verb}: {hint.list}"
      if hint.allows(accepted) {
        body.push(line)
        sheets.retain(sheet => hint.allows([sheet[at]]))
      } else {
        bad_hints.push(line)
      }
    }
  }

  rule = draw_rule(edit rng, usual_penalty: 0)
  var blocks: List<List<Text>> = [names.group_lines, rule.lines]
  if lists_words { blocks.push(["words: {tiles.join(" | ")}"]) }
  if permits_reuse {
    blocks.push(["reuse: yes"])
  } else if rng.below(4) == 0 {
    blocks.push(["reuse: no"])
  }

  Drawn {
    heading: pick(edit rng, ["matching", "word bank"]),
    lines: around(edit rng, body, blocks),
    scores: sheets.map(sheet => rule.mark_blanks(sheet, answers)),
    full_marks: rule.mark_blanks(key, answers),
    amounts: rule.amounts(),
    permits_reuse,
    by_word: if permits_reuse {
      Set.of(sheets.flat_map(sheet => sheet))
        .keys()
        .map(word => favoring(word, sheets).map(sheet => rule.mark_blanks(sheet, answers)))
    } else {
      []
    },
    bad_hints,
  }
}

// With reuse, the sheets that have the word most often are those that have it wherever it fits.
fn favoring(word: Text, sheets: [List<Text>]) -> List<List<Text>> {
  most = sheets.map(sheet => sheet.count(written => written == word)).max()
  sheets.filter(sheet => sheet.count(written => written == word) == most)
}

fn draw_ordering(edit rng: Rng, words: [Text]) -> Drawn {
  pieces = copy draw_tiles(edit rng, words).first_items(6)
  names = draw_names(edit rng, pieces)
  var sheets = lay_out(pieces, pieces.size, permits_reuse: false), hints = List<Text>()
  var bad_hints = List<Text>()
  for _ in 0..rng.below(6) {
    at = rng.below(pieces.size)
    hint = names.draw_hint(edit rng)
    by_name = if at == 0 { "first" } else if at == pieces.size - 1 { "last" } else { "at {at + 1}" }
    line = "{hint.verb} {pick(edit rng, [by_name, "at {at + 1}"])}: {hint.list}"
    if hint.allows([pieces[at]]) {
      hints.push(line)
      sheets.retain(sheet => hint.allows([sheet[at]]))
    } else {
      bad_hints.push(line)
    }
  }

  for _ in 0..rng.below(5) {
    name = pick(edit rng, names.meanings.keys())
    leaders = names.meanings[name]
    hint = names.draw_hint(edit rng)
    line = "{hint.verb} after {name}: {hint.list}"
    if hint.allows(followers(pieces, leaders)) {
      hints.push(line)
      sheets.retain(sheet => hint.allows(followers(sheet, leaders)))
    } else {
      bad_hints.push(line)
    }
  }

  rng.shuffle(edit hints)
  rule = draw_rule(edit rng, usual_penalty: 0)
  needs_bars = pieces.any(piece => piece.has(' ')) or rng.below(2) == 0
  sentence: List<Text> = ["sentence: {pieces.join(if needs_bars { " | " } else { " " })}"]
  answers: List<List<Text>> = pieces.map(piece => [piece])
  Drawn {
    heading: "ordering",
    lines: around(edit rng, hints, [sentence, names.group_lines, rule.lines]),
    scores: sheets.map(sheet => rule.mark_blanks(sheet, answers)),
    full_marks: rule.mark_blanks(pieces, answers),
    amounts: rule.amounts(),
    bad_hints,
  }
}

// The words that come straight after any of the leaders.
fn followers(sheet: [Text], leaders: [Text]) -> List<Text> {
  var found = List<Text>()
  for at in 1..sheet.size {
    if leaders.has(sheet[at - 1]) { found.push(sheet[at]) }
  }

  found
}

fn draw_selection(edit rng: Rng, options: [Text]) -> Drawn {
  right = copy options[..rng.between(1, options.size - 1)]
  names = draw_names(edit rng, options)
  var body: List<Text> = [
    "right: {right.join(" | ")}",
    "wrong: {options[right.size..].join(" | ")}",
  ]

  // Either list may end with a bar, and one has to if a comma could be taken for a separator.
  needs_bar = options.size == 2 and options.any(option => option.has(','))
  if needs_bar or rng.below(3) == 0 { body[rng.below(2)] += " |" }

  var sensible = copy options, bad_hints = List<Text>()
  for _ in 0..rng.below(5) {
    hint = names.draw_hint(edit rng)
    line = "{hint.verb}: {hint.list}"
    if hint.allows(right) {
      body.push(line)
      sensible.retain(option => hint.allows([option]))
    } else {
      bad_hints.push(line)
    }
  }

  var fewest = 1, most = options.size
  if rng.below(2) == 0 {
    fewest = rng.between(0, right.size)
    most = rng.between(right.size, options.size)
    body.push(if fewest == most { "choose: {most}" } else { "choose: {fewest} to {most}" })
  }

  var sheets: List<List<Text>> = [[]]
  for option in sensible { sheets = sheets + sheets.map(ticked => ticked + [option]) }
  sheets.retain(ticked => fewest <= ticked.size <= most)

  rng.shuffle(edit body)
  rule = draw_rule(edit rng, usual_penalty: 100)
  full_marks = rule.mark_ticks(right, right)
  var by_ticks = Map<Int, List<Int>>()
  for ticked in sheets {
    by_ticks.get_or_insert(ticked.size, []).push(rule.mark_ticks(ticked, right))
  }

  Drawn {
    heading: "selection",
    lines: around(edit rng, body, [names.group_lines, rule.lines]),
    scores: sheets.map(ticked => rule.mark_ticks(ticked, right)),
    full_marks,
    amounts: rule.amounts(),
    bad_hints,
    by_ticks,
    pays_to_tick_all: sheets.has(sensible) and rule.mark_ticks(sensible, right) == full_marks,
  }
}

fn Rule.mark_ticks(self, ticked: [Text], right: [Text]) -> Int {
  @score(
    right: ticked.count(option => right.has(option)),
    wrong: ticked.count(option => not right.has(option)),
    missed: right.count(option => not ticked.has(option)),
  )
}

// ---- Habits

// What a student with this habit may score. Each item is as likely as the next.
pub fn Drawn.scores_with(self, ticks: Int?, one_word: Bool) -> List<Int> {
  if ticks is some(wanted)
      and @by_ticks.keys().min_by(made => (made - wanted).abs()) is some(made) {
    return @by_ticks[made]
  }

  if not (one_word and @permits_reuse) { return @scores }

  // Each word's sheets are repeated until all the words have as many.
  var size = 1
  for scores in @by_word { size = size / size.gcd(scores.size) * scores.size }
  @by_word.flat_map(scores => List.filled_by(size, at => scores[at % scores.size]))
}
