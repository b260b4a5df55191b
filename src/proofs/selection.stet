// Why products of binomial coefficients count a selection's sheets.
part of selection

import ./sums

proof fn binomial_theorem(options: Int, x: Int) {
  require options >= 0
  decreases options
  claim ticks_among(options).sum(ticked => x.power(ticked)) == (1 + x).power(options)

  if options > 0 {
    rests = all_sheets(options - 1, 2)
    binomial_theorem(options - 1, x)
    prove every rest in rests { rest.sum() >= 0 }
    prove every first in 0..2 {
      rests.sum(rest => x.power(([first] + rest).sum()))
        == x.power(first) * (1 + x).power(options - 1)
    } by {
      sum_scaled(
        rests,
        x.power(first),
        rest => x.power(rest.sum()),
        rest => x.power(([first] + rest).sum()),
      )
    }

    sheets.sum_by_first_word(
      options,
      2,
      sheet => x.power(sheet.sum()),
      first => x.power(first) * (1 + x).power(options - 1),
    )
    prove range_list(0, 2) == [0, 1]
  }
}

spec fn Selection.ways_to_get(self, marks: Marks) -> Int {
  if marks.missed != @right - marks.right { return 0 }
  if not (@fewest <= marks.right + marks.wrong <= @most) { return 0 }
  ticks_among(@right).count(right => right == marks.right)
    * ticks_among(@wrong).count(wrong => wrong == marks.wrong)
}

proof fn choices_multiply(selection: Selection, marks: Marks) {
  claim selection.marked_sheets().count(sheet => sheet == marks) == selection.ways_to_get(marks)

  rights = ticks_among(selection.right)
  wrongs = ticks_among(selection.wrong)
  pairs = rights.flat_map(right => wrongs.map(wrong => Marks {
    right,
    wrong,
    missed: selection.right - right,
  }))

  is_allowed = selection.fewest <= marks.right + marks.wrong <= selection.most
  prove selection.marked_sheets().count(sheet => sheet == marks)
    == if is_allowed { pairs.sum(sheet => Int(sheet == marks)) } else { 0 }
  each = if marks.missed == selection.right - marks.right {
    wrongs.count(wrong => wrong == marks.wrong)
  } else {
    0
  }

  sums.sum_of_pairs(
    rights,
    wrongs,
    (right, wrong) => Marks { right, wrong, missed: selection.right - right },
    sheet => Int(sheet == marks),
    right => each * Int(right == marks.right),
  )
  sum_scaled(
    rights,
    each,
    right => Int(right == marks.right),
    right => each * Int(right == marks.right),
  )
}
