// An exercise: what a student has to do, and how it's scored.
import big { Nat }
import ./board { Board }
import ./budget { Budget, most_steps }
import ./credit { Credit, Marks, Tally, counted_as, tallies }
import ./distribution { AnyScore, Distribution }
import ./points { Points }
import ./rooks
import ./selection { Selection }
import ./sheets { is_histogram }

part proofs/exercise

pub type Task = each_word_once(Board) | with_reuse(Board) | selection(Selection)

pub fn Task.has_choice_of_ticks(self) -> Bool {
  self is :selection(selection) and selection.has_choice_of_ticks()
}

// `line` is where its heading is.
pub data Exercise { title: Text, line: Int, task: Task, credit: Credit }

pub spec fn with_wrong_answers(board: Board, right_answers: [Int]) -> List<Marks> {
  right_answers.map(right => Marks { right, wrong: board.blanks.size - right, missed: 0 })
}

// The marks of each sensible sheet. Only a task `with_reuse` has sheets that reuse a word.
pub spec fn Task.marked_sheets(self) -> List<Marks> {
  match self {
    :each_word_once(board) => with_wrong_answers(board, board.marked_sheets(permits_reuse: false))
    :with_reuse(board) => with_wrong_answers(board, board.marked_sheets(permits_reuse: true))
    :selection(selection) => selection.marked_sheets()
  }
}

// The score of each sensible sheet.
pub spec fn Exercise.guesses(self) -> List<Points> {
  @task.marked_sheets().map(marks => @credit.points_for(marks))
}

pub spec fn Task.answers(self) -> Int {
  match self {
    :each_word_once(board) | :with_reuse(board) => board.blanks.size
    :selection(selection) => selection.right
  }
}

// The score of a sheet with every answer right, and no mistakes.
pub spec fn Exercise.perfect_score(self) -> Points {
  @credit.points_for(Marks { right: @task.answers(), wrong: 0, missed: 0 })
}

pub fn Exercise.full_marks(self) -> Points {
  claim result == @perfect_score()

  @credit.full_marks(match @task {
    :each_word_once(board) | :with_reuse(board) => board.blanks.size
    :selection(selection) => selection.right
  })
}

// Whether a student can be sure of full marks by ticking every sensible option. The chances assume
// a random guess, so they hide this.
pub fn Exercise.rewards_ticking_everything(self) -> Bool {
  :selection(selection) = @task else return false
  everything = Tally { right: selection.right, wrong: selection.wrong }
  selection.right + selection.wrong <= selection.most and @credit.score(everything) == @full_marks()
}

// What the sensible guesses score. It fails if counting them would take more than `steps`.
pub fn Exercise.scores(self, steps: Int = most_steps) -> Distribution {
  claim if succeeds { result.describes(@guesses()) }

  var budget = Budget(@line, steps)
  counts = match @task {
    :each_word_once(board) => tally_blanks(board, rooks.count(board, edit budget))
    :with_reuse(board) => tally_blanks(board, board.count_with_reuse(edit budget))
    :selection(selection) => selection.count(edit budget)
  }

  score_tallies(counts, @credit)
}

pub spec data AnySheets { marked: List<Marks> }

pub fn score_tallies(counts: [(Tally, Nat)], credit: Credit) -> Distribution {
  claim every sheets: AnySheets {
    if tallies(counts, sheets.marked) {
      result.describes(sheets.marked.map(marks => credit.points_for(marks)))
    }
  } by {
    rows_describe_sheets(counts, sheets.marked, credit, result)
  }

  var scores = Distribution()
  for (tally, guesses) in counts { scores.add(credit.score(tally), guesses) }

  scores
}

pub fn tally_blanks(board: Board, by_right_answers: [Nat]) -> List<(Tally, Nat)> {
  claim every marks: Marks {
    counted_as(result, marks) == counted_by_right(board, by_right_answers, marks)
  }

  var counts = List<(Tally, Nat)>()
  for right, guesses in by_right_answers {
    counts.push((Tally { right, wrong: board.blanks.size - right }, guesses))
  }

  counts
}
