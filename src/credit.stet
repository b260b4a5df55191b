// Partial-credit rules, which turn a marked answer sheet into a score.
import big { Nat }
import ./points { Points }

// What a rule gives or takes. The ceiling keeps a whole quiz's score far from overflowing.
pub type Amount = Points where 0 <= it <= 1_000_000

// A marked sheet. Only a selection has `missed` answers, which are right options left unticked.
pub data Tally { right: Size, wrong: Size, missed: Size = 0 }

// A Tally for claims, whose numbers have no limit.
pub spec data Marks { right: Int, wrong: Int, missed: Int }

pub spec fn Tally.marks(self) -> Marks { Marks { right: @right, wrong: @wrong, missed: @missed } }

// How many sheets these rows count as having these marks.
pub spec fn counted_as(rows: [(Tally, Nat)], marks: Marks) -> Int {
  rows.sum(row => if row.0.marks() == marks { row.1.value() } else { 0 })
}

// The rows count each of the sheets once, under its own marks, and count nothing else.
pub spec fn tallies(rows: [(Tally, Nat)], sheets: [Marks]) -> Bool {
  every marks: Marks {
    counted_as(rows, marks) == sheets.count(sheet => sheet == marks)
  }
}

pub data Band { most_mistakes: Size, points: Amount }

pub type Credit =
  | per_answer(reward: Amount, penalty: Amount)
  | by_mistakes(List<Band>)  // A sheet gets the best band that it qualifies for, or else nothing.

// What the rule gives a sheet with these marks.
pub spec fn Credit.points_for(self, marks: Marks) -> Points {
  match self {
    :per_answer(reward, penalty) => max(reward * marks.right - penalty * marks.wrong, 0)
    :by_mistakes(bands) => bands
        .filter(band => marks.wrong + marks.missed <= band.most_mistakes)
        .map(band => band.points)
        .max()
      else 0
  }
}

pub fn Credit.score(self, tally: Tally) -> Points {
  claim result == @points_for(tally.marks())

  // An exercise never takes points away from the rest of the quiz.
  claim result >= 0

  match self {
    :per_answer(reward, penalty) => max(reward * tally.right - penalty * tally.wrong, 0)
    :by_mistakes(bands) => best_band(bands, tally.wrong + tally.missed)
  }
}

// The score for an exercise with this many answers, if they're all right.
pub fn Credit.full_marks(self, answers: Size) -> Points {
  @score(Tally { right: answers, wrong: 0 })
}

// No sheet scores below zero, or beats full marks.
pub proof fn points_are_in_range(credit: Credit, marks: Marks, answers: Int) {
  require marks.right <= answers, marks.wrong >= 0, marks.missed >= 0
  claim 0
    <= credit.points_for(marks)
    <= credit.points_for(Marks { right: answers, wrong: 0, missed: 0 })
}

fn best_band(bands: [Band], mistakes: Int) -> Points {
  claim result >= 0
  claim every band in bands {
    if mistakes <= band.most_mistakes { band.points <= result }
  }

  claim result == 0
    or any band in bands { mistakes <= band.most_mistakes and band.points == result }

  var best: Points = 0
  for band in bands {
    if mistakes <= band.most_mistakes and band.points > best { best = band.points }
  }

  best
}

// This many hundredths go evenly into each of the rule's amounts.
pub spec fn Credit.goes_by(self, hundredths: Int) -> Bool {
  hundredths > 0 and match self {
    :per_answer(reward, penalty) =>
      reward.units % hundredths == 0 and penalty.units % hundredths == 0
    :by_mistakes(bands) => every band in bands { band.points.units % hundredths == 0 }
  }
}

pub spec fn is_step(hundredths: Int, rules: [Credit]) -> Bool {
  hundredths > 0 and 100 % hundredths == 0 and every rule in rules { rule.goes_by(hundredths) }
}

pub proof fn points_are_whole_steps(credit: Credit, marks: Marks, hundredths: Int) {
  require credit.goes_by(hundredths)
  claim credit.points_for(marks).units % hundredths == 0
}

// The largest step that goes evenly into one point and into every score that these rules can give.
pub fn common_step(rules: [Credit]) -> Points {
  claim is_step(result.units, rules)
  claim every other in 1..=100 {
    if is_step(other, rules) { result.units % other == 0 }
  }

  var hundredths = 100
  for rule in rules {
    match rule {
      :per_answer(reward, penalty) => hundredths = hundredths.gcd(reward.units).gcd(penalty.units)
      :by_mistakes(bands) => for band in bands { hundredths = hundredths.gcd(band.points.units) }
    }
  }

  Points.units(hundredths)
}
