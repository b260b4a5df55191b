// Scores, which are exact to a hundredth of a point.
pub type Points = Decimal(2)

// As in "3" or "2.5".
pub fn show(points: Points) -> Text { points.text().without_trailing_zeros() }

expect show(10) == "10"
expect show(2.5) == "2.5"
expect show(0) == "0"
