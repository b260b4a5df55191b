// Finds an exercise that's so long that just reading it would go over the limit. Reading makes
// tables with a column for each word, so this has to judge by the text, before there are any.
//
// These charges decide which quizzes get a report, so they stay put when the reading gets faster.
import ./budget { Budget, steps_for_clash }
import ./mistake { Mistake }
import ./outline { Line, Section }

const steps_for_fit = 4
const steps_for_marked_space = 32  // For each of the exercise's lines.

pub fn is_too_large(section: Section) -> Bool {
  var budget = Budget(section.heading.number)
  charge(section, edit budget) catch Mistake(_) { return true }
  false
}

fn charge(section: Section, edit budget: Budget) {
  // Nothing has been checked yet, so a setting's value or an empty item counts as a word too.
  words = Set.of(section.lines.flat_map(line => line.unchecked_items())).size
  sizes = group_sizes(section.lines, words)

  // A blank's line is as much work as one for each of its answers.
  lines = section.lines.sum(line => if line.is_blank() { line.unchecked_items().size } else { 1 })
  var answers = 0
  for line in section.lines {
    // This allows for looking for each word on the line among all the words.
    mentions = line.unchecked_items().size
    lookups = mentions * words / 2
    budget.spend(lookups)

    // A blank says whether each word fits, and is compared with the answers before it.
    if line.is_blank() or line.key == "sentence" {
      blanks = if line.is_blank() { 1 } else { mentions }
      answers += mentions
      budget.spend(blanks * (words + answers) * steps_for_fit)
    }

    // An `after` hint is read for each word that it's about, and any word may clash with that one.
    if line.key.cut_text(" after ") is ("only" | "not", some(name)) {
      budget.spend((sizes.get(name) else 1) * (lookups + words * steps_for_clash))
    }

    charge_for_spaces(line.value, lines, edit budget)
  }
}

// These two charges were set for an earlier search for two lines typed as one, which cut only at
// spaces. They don't measure the search in run_on.stet, which cuts anywhere and has no charge of
// its own. They stay because the same quizzes have to be too large.
fn charge_for_spaces(value: Str, lines: Int, edit budget: Budget) {
  budget.spend(value.count(" ") * value.size / 64)

  // A space is marked if there's a colon anywhere after it, or a dash or a `#` straight after it.
  marked = value[..value.find_last(':') else 0].count(" ") + value.count(" -") + value.count(" #")
  budget.spend(marked * lines * steps_for_marked_space)
}

// The most words that each group could have.
fn group_sizes(lines: [Line], words: Int) -> Map<Text, Int> {
  var sizes = Map<Text, Int>()
  for line in lines {
    name = line.key.strip_prefix("group ") else continue
    sizes[name] = min(line.unchecked_items().sum(member => sizes.get(member) else 1), words)
  }

  sizes
}
