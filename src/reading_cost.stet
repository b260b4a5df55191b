// Finds an exercise that's so long that just reading it would go over the limit. Reading makes
// tables with a column for each word, so this has to judge by the text, before there are any.
//
// These charges decide which quizzes get a report, so they stay put when the reading gets faster.
import ./budget { Budget, steps_for_clash }
import ./mistake { Mistake }
import ./outline { Line, Section }

const steps_for_fit = 4
const steps_to_copy_line = 32

pub fn is_too_large(section: Section) -> Bool {
  var budget = Budget(section.heading.number)
  charge(section, edit budget) catch Mistake(_) { return true }
  false
}

fn charge(section: Section, edit budget: Budget) {
  words = Set.of(section.lines.flat_map(line => mentioned_words(line))).size
  sizes = group_sizes(section.lines, words)

  // A blank's line is as much work as one for each of its answers.
  lines = section.lines.sum(line => if line.key == "-" { mentioned_words(line).size } else { 1 })
  var answers = 0
  for line in section.lines {
    // This allows for looking for each word on the line among all the words.
    mentions = mentioned_words(line).size
    lookups = mentions * words / 2
    budget.spend(lookups)

    // A blank says whether each word fits, and is compared with the answers before it.
    if line.key is "-" | "sentence" {
      blanks = if line.key == "-" { 1 } else { mentions }
      answers += mentions
      budget.spend(blanks * (words + answers) * steps_for_fit)
    }

    // An `after` hint is read for each word that it's about, and any word may clash with that one.
    if line.key.cut_text(" after ") is ("only" | "not", some(name)) {
      budget.spend((sizes.get(name) else 1) * (lookups + words * steps_for_clash))
    }

    // This is for run_on.stet: a copy of the line for each space, and of all the lines if a second
    // could start there. Cuts elsewhere are free, so that they never make an exercise too large.
    budget.spend(line.value.count(" ") * line.value.size / 64)
    budget.spend(possible_starts(line.value) * lines * steps_to_copy_line)
  }
}

// This is only for their number, so it takes a setting for a word, and minds no mistakes.
fn mentioned_words(line: Line) -> List<Text> {
  if line.key == "sentence" and not line.value.has('|') {
    return line.value.words().map(word => copy word)
  }

  list = if line.key == "-" { line.value.cut('=').1 else "" } else { line.value[..] }
  list.split('|').map(item => copy item.trim())
}

// How many of the spaces come before something that looks like a setting, a blank or a comment.
fn possible_starts(value: Str) -> Int {
  value[..value.find_last(':') else 0].count(" ") + value.count(" -") + value.count(" #")
}

// The most words that each group could have.
fn group_sizes(lines: [Line], words: Int) -> Map<Text, Int> {
  var sizes = Map<Text, Int>()
  for line in lines {
    name = line.key.strip_prefix("group ") else continue
    sizes[name] = min(mentioned_words(line).sum(member => sizes.get(member) else 1), words)
  }

  sizes
}
