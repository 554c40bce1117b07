import ./tests/helpers { day }

test "a term includes its last day" {
  term = Term.through(day("2027-12-31"))
  expect term.covers(day("2026-12-31")) and term.covers(day("2027-12-31"))
  expect not term.covers(day("2028-01-01"))
  expect Term.forever.covers(day("9999-12-31"))
}

test "the shorter term covers the days that both do" (a: Term, b: Term, today: Date) {
  expect shorter(a, b).covers(today) == (a.covers(today) and b.covers(today))
}
