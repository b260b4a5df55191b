// An exercise: what a student has to do, and how it's scored.
import big { Nat }
import ./board { Board }
import ./credit { Credit, Tally }
import ./distribution { Distribution }
import ./points { Points }
import ./rooks
import ./selection { Selection }

pub type Task = each_word_once(Board) | with_reuse(Board) | selection(Selection)
pub data Exercise { title: Text, task: Task, credit: Credit }

pub fn Exercise.full_marks(self) -> Points {
  @credit.full_marks(match @task {
    :each_word_once(board) | :with_reuse(board) => board.blanks.size
    :selection(selection) => selection.right
  })
}

// Whether a student can be sure of full marks by ticking wrong options along with the right ones.
// The chances assume a random guess, so they hide this.
pub fn Exercise.rewards_ticking_everything(self) -> Bool {
  :selection(selection) = @task else return false
  everything = Tally { right: selection.right, wrong: selection.wrong }
  selection.wrong > 0
    and selection.right + selection.wrong <= selection.most
    and @credit.score(everything) == @full_marks()
}

// What the sensible guesses score.
pub fn Exercise.scores(self) -> Distribution {
  counts = match @task {
    :each_word_once(board) => tally_blanks(board, rooks.count(board))
    :with_reuse(board) => tally_blanks(board, board.count_with_reuse())
    :selection(selection) => selection.count()
  }

  var scores = Distribution()
  for (tally, guesses) in counts { scores.add(@credit.score(tally), guesses) }
  scores
}

fn tally_blanks(board: Board, by_right_answers: [Nat]) -> List<(Tally, Nat)> {
  var counts = List<(Tally, Nat)>()
  for right, guesses in by_right_answers {
    counts.push((Tally { right, wrong: board.blanks.size - right }, guesses))
  }

  counts
}
