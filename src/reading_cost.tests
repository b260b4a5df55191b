import ./budget { most_steps }

// The fewest steps that the text's exercise can be read in.
fn steps_to_read(text: Str) -> Int {
  section = outline.read(text).sections[0]
  var too_few = -1, enough = most_steps
  while enough - too_few > 1 {
    middle = (too_few + enough) / 2
    var allowed = Budget(line: 1, steps: middle)
    charge(section, edit allowed) catch Mistake(_) {
      too_few = middle
      continue
    }

    enough = middle
  }

  enough
}

// The charges decide which quizzes get a report, so these numbers must never change.
test steps_to_read {
  "matching: A\n- the dog = el perro\n- a | b = la | el perro\nnot: la"                 => 39
  "matching: A\n- no answer\n- two bars = a | | b"                                      => 50
  "word bank: A\nwords: a -b | c #d | e f: g\n- Say this, and not: that - or so = a -b" => 924
  "ordering: A\nsentence: la casa es roja\ngroup g: la | es\nonly after g: casa | roja" => 1176
  "ordering: A\nsentence: la casa | es | roja\nnot after es: la casa"                   => 463
  "selection: A\nright: a b c |\nwrong: d = e\nchoose: 1 to 2"                          => 8
}
