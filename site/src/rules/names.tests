fn are_same(a: Str, b: Str) -> Bool {
  expect read_name(a).fits(read_name(b)) == read_name(b).fits(read_name(a))
  read_name(a).fits(read_name(b))
}

test "case, accents, quotes, periods, spacing and a family name in front don't matter" {
  (a, b) = each(
    ("Bo Chan", "BO CHAN"),
    ("José Núñez", "jose nunez"),
    ("Jose\u{301} Sørby", "José Sorby"),
    (`Dara "Dee" O'Hara`, "«Dara Dee OHara»"),
    ("J.R. Ek", "J R Ek"),
    ("J. R. Ek", "JR Ek"),
    ("Jan van der Berg", "  Jan   vander Berg "),
    ("Ann Lee", "Lee, Ann"),
    ("Ann Lee", "Lee,Ann"),
    ("Jan Willem van der Berg", "van der Berg, Jan Willem"),
  )
  expect are_same(a, b)
}

test "nothing looser fits" {
  looser =
    each("Lee Ann", "Ann, Lee", "A. Lee", "Ann M. Lee", "Anne Lee", "Ann-Lee X", "Lee, Ann, Dr")
  expect not are_same("Ann Lee", looser)
}

test "a single word never fits" {
  word = each("Ann", "AnnLee", "Ann.Lee", "Ann .", "Ann,", "Ann (Sales)", "(Ann)", "", "()")
  expect not are_same(word, word) and not are_same(word, "Ann Lee")
}

test "a note matters only when both names have one" {
  expect are_same("Lee, Ann (Legal)", "Ann Lee")
  expect are_same("Lee, Ann (Legal)", "Ann Lee (LEGAL.)")
  expect not are_same("Lee, Ann (Legal)", "Ann Lee (Sales)")
  expect not are_same("Ann Lee (Sales (East))", "Ann Lee (Sales (West))")
  expect are_same(
    each("Lee, Ann (Sales, East)", "Ann(Nan)Lee", "Ann Lee (Sales (East))"),
    "Ann Lee",
  )
}

test "brackets around a whole name don't make it a note" {
  expect are_same(each("(Ann Lee)", "(Lee, Ann (Legal))"), "Ann Lee (Legal)")
}

test "any text fits itself, unless it's a single word" (text: Text) {
  expect are_same(text, text) == read_name(text).has_several_words
}
