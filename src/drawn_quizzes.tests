// Draws a whole quiz as a file, and works out by hand what its report has to say. Like
// drawn_exercises.tests, it shares no code with the program.
import random { Rng }
import unicode
import ./drawn_exercises { Drawn, draw_exercise, in_points, pick }

pub data DrawnLimit { written: Text, times: Int, out_of: Int }

pub data DrawnQuiz {
  file: Text,
  exercises: List<Drawn>,
  sheets: Map<Int, Int>,  // How many sheets for the whole quiz get each score, in hundredths.
  limit: DrawnLimit,
}

pub fn draw_quiz(edit rng: Rng) -> DrawnQuiz {
  var exercises = List<Drawn>()
  for _ in 0..rng.between(1, 4) {
    // An exercise that's set twice ties in the ranking.
    is_repeat = not exercises.is_empty() and rng.below(5) == 0
    exercises.push(if is_repeat { exercises[0] } else { draw_exercise(edit rng) })
  }

  sheets = add_up(exercises.map(exercise => exercise.scores))
  var lines: List<Text> = ["title: Drawn"]
  var limit = DrawnLimit { written: "5%", times: 5, out_of: 100 }
  if rng.below(5) > 0 {
    limit = draw_limit(edit rng, sheets)
    lines.insert(rng.below(2), "limit: {limit.written}")
  }

  for index, exercise in exercises {
    lines.push("{exercise.heading}: Part{index + 1}")
    lines.extend(exercise.lines)
  }

  DrawnQuiz { file: lines.map(line => typed(edit rng, line)).join(""), exercises, sheets, limit }
}

// The lines of a quiz with its settings and two exercises.
pub fn draw_lines(seed: Int) -> List<Text> {
  var rng = random.new(seed), lines: List<Text> = ["title: A", "limit: 1%"]
  rng.shuffle(edit lines)
  for _ in 0..2 {
    drawn = draw_exercise(edit rng)
    lines.push("{drawn.heading}: Part")
    lines.extend(drawn.lines)
  }

  lines
}

// How many ways there are to get each total, by taking one score from each list.
fn add_up(parts: [List<Int>]) -> Map<Int, Int> {
  var sheets = Map.of_pairs([(0, 1)])
  for scores in parts {
    var longer = Map<Int, Int>()
    for so_far, count in sheets {
      for score in scores { longer.get_or_insert(so_far + score, 0) += count }
    }

    sheets = longer
  }

  sheets
}

// It's often exactly the chance of reaching some score, or just under that.
pub fn draw_limit(edit rng: Rng, sheets: Map<Int, Int>) -> DrawnLimit {
  if rng.below(2) == 0 {
    hundredths = pick(edit rng, [0, 10, 100, 250, 1000, 3333, 5000, 10000])
    return DrawnLimit { written: "{in_points(hundredths)}%", times: hundredths, out_of: 10000 }
  }

  times = reaching(sheets, pick(edit rng, sheets.keys())) - rng.below(2)
  out_of = reaching(sheets, 0)
  DrawnLimit { written: "{times} in {out_of}", times, out_of }
}

// What another keyboard, a word processor or a PDF may put in place of plain text.
const variants: List<(Text, Text)> = [
  ("'", "’"),
  ("'", "\u{2bc}"),
  ("-", "\u{2010}"),
  ("-", "\u{2011}"),
  ("fi", "\u{fb01}"),
  ("ff", "\u{fb00}"),
  ("|", "｜"),
]

// One of the many ways to type the same line.
fn typed(edit rng: Rng, line: Str) -> Text {
  var spelled = if rng.below(2) == 0 { unicode.nfd(line) } else { copy line }
  for (plain, variant) in variants {
    if rng.below(3) == 0 { spelled = spelled.replace(plain, variant) }
  }

  pick(edit rng, ["", "  ", "\t", "\n", "# - a = b\n"])
    + spelled.replace(" ", pick(edit rng, [" ", " ", "  ", "\u{a0}"]))
    + pick(edit rng, ["\n", " \n", "\r\n"])
}

fn reaching(sheets: Map<Int, Int>, mark: Int) -> Int {
  sheets.entry_list().sum(entry => if entry.key >= mark { entry.value } else { 0 })
}

// ---- The report

// Makes each run of spaces one space, so that the columns' widths don't matter.
pub fn without_padding(report: Str) -> List<Text> {
  report.lines().map(line => line.words().list().join(" "))
}

fn rounded(top: Int, bottom: Int) -> Text {
  hundredths = top * 100 / bottom + if top * 100 % bottom * 2 >= bottom { 1 } else { 0 }
  "{hundredths / 100}.{(hundredths % 100).zero_pad(2)}"
}

fn number(top: Int, bottom: Int, is_exact: Bool) -> Text {
  if not is_exact { return rounded(top, bottom) }
  common = top.gcd(bottom)
  if common == bottom { "{top / common}" } else { "{top / common}/{bottom / common}" }
}

fn chance(top: Int, bottom: Int, is_exact: Bool) -> Text {
  if is_exact { return number(top, bottom, is_exact) }
  if top > 0 and top * 20_000 < bottom { return "<0.01%" }
  if top < bottom and (bottom - top) * 20_000 <= bottom { return ">99.99%" }
  "{rounded(top * 100, bottom)}%"
}

fn is_above(top: Int, bottom: Int, other_top: Int, other_bottom: Int) -> Bool {
  i128(top) * other_bottom > i128(other_top) * bottom
}

fn DrawnQuiz.full_marks(self) -> Int { @exercises.sum(exercise => exercise.full_marks) }

// Tries each step in turn, and takes the first that meets the limit for all of the guessers.
fn DrawnQuiz.pass_mark(self, guessers: [Map<Int, Int>]) -> Int? {
  amounts = @exercises.flat_map(exercise => exercise.amounts)
  step = [100, 50, 25, 20, 10, 5, 4, 2].first_where(
    size => amounts.all(amount => amount % size == 0)
  ) else 1

  for mark in 0..=@full_marks() {
    if mark % step != 0 { continue }
    if not guessers.any(
      sheets => is_above(reaching(sheets, mark), reaching(sheets, 0), @limit.times, @limit.out_of)
    ) {
      return mark
    }
  }

  none
}

// The lines of the report, without their padding.
pub fn DrawnQuiz.report(self, is_exact: Bool) -> List<Text> {
  var lines = @random_guessing(is_exact)
  if @exercises.any(exercise => exercise.permits_reuse or exercise.by_ticks.size > 1) {
    lines.push("")
    lines.push("A student with a habit may do better. Check with --habits.")
  }

  lines
}

fn DrawnQuiz.random_guessing(self, is_exact: Bool) -> List<Text> {
  total = reaching(@sheets, 0)
  out_of = in_points(@full_marks())
  sum = @sheets.entry_list().sum(entry => entry.key * entry.value)
  var lines: List<Text> = [
    "Drawn",
    "Sensible guesses: {total.with_commas()}",
    "Average score by guessing: {number(sum, total * 100, is_exact)} of {out_of}",
    "",
    "Score Chance This or more",
  ]

  likeliest = @sheets.values().max() else panic("the answer key is a sheet")
  for score in @sheets.keys().sorted() {
    alone = chance(@sheets[score], total, is_exact)
    or_more = chance(reaching(@sheets, score), total, is_exact)
    bar = "#".repeat((@sheets[score] * 60 / likeliest + 1) / 2)
    lines.push("{in_points(score)} {alone} {or_more} {bar}".trim())
  }

  lines.push("")
  mark = @pass_mark([@sheets])
  passes = chance(reaching(@sheets, mark else @full_marks()), total, is_exact)
  if mark is some(lowest) {
    lines.push("Suggested pass mark: {in_points(lowest)} of {out_of}")
    lines.push(
      "The chance of guessing that or more is {passes}, and your limit is {@limit.written}."
    )
  } else {
    lines.push("No pass mark meets your limit of {@limit.written}.")
    lines.push("The chance of guessing even {out_of} of {out_of} is {passes}.")
  }

  lines.push("")
  lines.extend(@ranking(is_exact))
  for index, exercise in @exercises {
    if exercise.pays_to_tick_all {
      lines.push("")
      lines.push("Warning: ticking every sensible option gets full marks in exercise {index + 1}.")
    }
  }

  lines
}

fn perfect_sheets(exercise: Drawn) -> Int {
  exercise.scores.count(score => score == exercise.full_marks)
}

fn DrawnQuiz.ranking(self, is_exact: Bool) -> List<Text> {
  // Fractions this small are equal just when their quotients are.
  order = List.filled_by(@exercises.size, index => index).sorted_by(index => {
    exercise = @exercises[index]
    (
      -F64(exercise.scores.sum()) / F64(exercise.scores.size * exercise.full_marks),
      -F64(perfect_sheets(exercise)) / F64(exercise.scores.size),
      index,
    )
  })

  var lines: List<Text> = ["Most guessable first Share Average Full marks Guesses"]
  for index in order {
    exercise = @exercises[index]
    total = exercise.scores.size
    share = chance(exercise.scores.sum(), total * exercise.full_marks, is_exact)
    average = number(exercise.scores.sum(), total * 100, is_exact)
    perfect = chance(perfect_sheets(exercise), total, is_exact)
    lines.push(
      "{index + 1}. Part{index + 1} {share} {average} of {in_points(exercise.full_marks)} "
        + "{perfect} {total.with_commas()}"
    )
  }

  lines
}

// ---- The report with --habits

// The habits' names, and how many equally likely guesses of each get each score.
fn DrawnQuiz.habits(self) -> Map<Text, Map<Int, Int>> {
  var numbers: List<Int?> = [none]
  for ticks in 0..=7 {
    if @exercises.any(exercise => exercise.by_ticks.size > 1 and exercise.by_ticks.has(ticks)) {
      numbers.push(ticks)
    }
  }

  var habits = Map<Text, Map<Int, Int>>()
  for one_word in [false, true] {
    if one_word and not @exercises.any(exercise => exercise.permits_reuse) { continue }
    for ticks in numbers {
      var parts = List<Text>()
      if ticks is some(wanted) { parts.push("tick {wanted}") }
      if one_word { parts.push("one word") }
      name: Text = if parts.is_empty() { "random" } else { parts.join(", ") }
      habits[name] = add_up(@exercises.map(exercise => exercise.scores_with(ticks, one_word)))
    }
  }

  habits
}

pub fn DrawnQuiz.report_with_habits(self, is_exact: Bool) -> List<Text> {
  habits = @habits()
  suggested = @pass_mark([@sheets]) else @full_marks()
  var lines = @random_guessing(is_exact)
  lines.push("")
  lines.push("Habit Average Reaches {in_points(suggested)} Own mark")
  for name, sheets in habits {
    total = reaching(sheets, 0)
    average =
      number(sheets.entry_list().sum(entry => entry.key * entry.value), total * 100, is_exact)
    own: Text = @pass_mark([sheets]).map(mark => in_points(mark)) else "none"
    lines.push("{name} {average} {chance(reaching(sheets, suggested), total, is_exact)} {own}")
  }

  safe = @pass_mark(habits.values())
  var best = "", best_ways = -1, best_total = 1
  for name, sheets in habits {
    (ways, total) = (reaching(sheets, safe else @full_marks()), reaching(sheets, 0))
    if is_above(ways, total, best_ways, best_total) {
      best = "{chance(ways, total, is_exact)} ({name})"
      best_ways = ways
      best_total = total
    }
  }

  out_of = in_points(@full_marks())
  lines.push("")
  if safe is some(mark) {
    lines.push("Safe pass mark: {in_points(mark)} of {out_of}")
    lines.push("The best chance of that or more is {best}.")
  } else {
    lines.push("No pass mark is safe at your limit of {@limit.written}.")
    lines.push("The best chance of even {out_of} of {out_of} is {best}.")
  }

  raised = @raised_shares(is_exact)
  if not raised.is_empty() { lines.push("") }
  lines + raised
}

fn DrawnQuiz.raised_shares(self, is_exact: Bool) -> List<Text> {
  var lines = List<Text>()
  for index, exercise in @exercises {
    var rivals =
      exercise.by_ticks.keys().sorted().map(made => ("tick {made}", exercise.by_ticks[made]))
    rivals.push(("one word", exercise.scores_with(none, one_word: true)))
    var best_name = "", best = copy exercise.scores
    for (name, scores) in rivals {
      if is_above(scores.sum(), scores.size, best.sum(), best.size) {
        best_name = name
        best = scores
      }
    }

    if best_name.is_empty() { continue }
    from = chance(exercise.scores.sum(), exercise.scores.size * exercise.full_marks, is_exact)
    to = chance(best.sum(), best.size * exercise.full_marks, is_exact)
    lines.push("Exercise {index + 1}: {best_name} raises its share from {from} to {to}.")
  }

  lines
}
