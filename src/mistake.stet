// Why a quiz gets no report, in words for the tutor. Both reading and counting fail with it.
pub data Mistake { line: Int?, message: Text }

Mistake is Shown {
  fn text(self) -> Text {
    if @line is some(number) { "line {number}: {@message}" } else { @message }
  }
}
