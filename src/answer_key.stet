// A sheet that has every blank right and reuses nothing, filled in a blank at a time. It shows that
// a bank has enough words for full marks.
import ./board { Copies }

pub type AnswerKey {
  copies: List<Copies>,
  holders: List<List<Size>>,       // For each word, the blanks that have it.
  answers: List<List<Size>> = [],  // For each blank, the words that are right there.
  sheet: List<Size> = [],
}

pub fn AnswerKey.new(copies: [Copies]) -> AnswerKey {
  AnswerKey { copies, holders: List.filled(copies.size, []) }
}

// Fills one more blank. If its answers have all gone, an earlier blank may give one up for another
// of its own, which may have to come from a third blank, and so on. Returns false, and changes
// nothing, if no such chain ends at a spare word.
pub fn AnswerKey.add(edit self, answers: [Size]) -> Bool {
  var wanted_by: List<Size?> = List.filled(@copies.size, none), asking = Deque<Size>()
  asking.push_back(@answers.size)
  @answers.push(answers)
  while asking.pop_front() is some(blank) {
    for word in @answers[blank] {
      if wanted_by[word] is not none { continue }
      wanted_by[word] = blank
      if @holders[word].size < @copies[word] {
        @pass_along(word, wanted_by)
        return true
      }

      for holder in @holders[word] { asking.push_back(holder) }
    }
  }

  @answers.truncate(@sheet.size)
  false
}

// Gives the spare word to the blank that wants it, and passes on that blank's old word in turn.
fn AnswerKey.pass_along(edit self, spare: Size, wanted_by: [Size?]) {
  var word = spare
  loop {
    blank = wanted_by[word] else panic("each word in the chain is wanted")
    @holders[word].push(blank)
    if blank == @sheet.size { break }
    word = replace(edit @sheet[blank], word)
    @holders[word].retain(holder => holder != blank)
  }

  @sheet.push(word)
}
