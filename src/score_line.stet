// Reads an exercise's partial-credit rule from its `score:` line.
import ./credit { Amount, Band, Credit }
import ./outline { Line, setting }
import ./points { Points }

const usage = "write a score like `1 per right, 0.5 off per wrong` "
  + "or `3 if all right, 1 if at most 2 mistakes`"

// Returns none if the exercise has no such line.
pub fn read(lines: [Line]) -> Credit? {
  line = try setting(lines, "score")
  clauses = line.value.split(',').map(clause => clause.words().list())
  credit: Credit = match clauses {
    [[reward, "per", "right"]] => :per_answer(read_amount(line, reward), 0)
    [[reward, "per", "right"], [penalty, "off", "per", "wrong"]] =>
      :per_answer(read_amount(line, reward), read_amount(line, penalty))
    else => :by_mistakes(read_bands(line, clauses))
  }

  if credit.full_marks(1) == 0 { fail line.mistake("an exercise has to be worth some points") }
  credit
}

fn read_bands(line: Line, clauses: [List<Str>]) -> List<Band> {
  var bands = List<Band>()
  for clause in clauses {
    band = match clause {
      [points, "if", "all", "right"] => Band { most_mistakes: 0, points: read_amount(line, points) }
      [points, "if", "at", "most", number, "mistake" | "mistakes"] => Band {
        most_mistakes: Size.of(number.to_int() else fail line.mistake(usage))
          else fail line.mistake(usage),
        points: read_amount(line, points),
      }
      else => fail line.mistake(usage)
    }

    if bands.last() is some(above)
        and (band.most_mistakes <= above.most_mistakes or band.points >= above.points) {
      fail line.mistake(
        "each part of a score has to give fewer points for more mistakes than the one before"
      )
    }

    bands.push(band)
  }

  bands
}

fn read_amount(line: Line, text: Str) -> Amount {
  if Points.read(text) is some(points) and Amount.of(points) is some(amount) { return amount }
  fail line.mistake("`{text}` should be from 0 to 1000000 points, with at most two decimal places")
}
