expect Fraction(6, 16).exact() == "3/8"
expect Fraction(0, 16).exact() == "0"
expect Fraction(16, 16).exact() == "1"

expect Fraction(3, 8).rounded() == "0.38"
expect Fraction(1, 201).rounded() == "0.00"
expect Fraction(25, 2).rounded() == "12.50"

expect Fraction(2, 3).percent() == "66.67%"
expect Fraction(0, 7).percent() == "0.00%"
expect Fraction(7, 7).percent() == "100.00%"
expect Fraction(1, 1_000_000).percent() == "<0.01%"
expect Fraction(999_999, 1_000_000).percent() == ">99.99%"

expect Fraction(1, 20).compare(Fraction(5, 100)) == 0
expect Fraction(1, 21).compare(Fraction(5, 100)) == -1
expect Fraction(1, 19).compare(Fraction(5, 100)) == 1

expect first_largest([Fraction(1, 3), Fraction(2, 4), Fraction(1, 2), Fraction(0, 1)]) == 1
