test "a rule that's switched off keeps its rank for when it comes back" {
  var book = Rulebook()
  book.switch(:below, false)
  book.switch(:below, false)
  expect book.active() == [Rule.sweet, :fifths, :octaves, :singable, :step_back, :contrary]
  book.switch(:below, true)
  expect book == Rulebook()
}

test "moving a rule leaves the others in order" {
  var book = Rulebook()
  book.move(:contrary, 0)
  book.move(:sweet, 6)
  expect book.active() == [Rule.contrary, :below, :fifths, :octaves, :singable, :step_back, :sweet]
}
