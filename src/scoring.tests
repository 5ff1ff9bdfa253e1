fn score_of(employees: Count, budget: Count, timing: Timing) -> Points {
  Answers { employees, budget, timing }.score()
}

test score_of {
  0, 0, :browsing        => 2
  9, 999, :year          => 4
  10, 1_000, :browsing   => 5
  49, 9_999, :quarter    => 15
  50, 10_000, :browsing  => 10
  249, 49_999, :now      => 40
  250, 50_000, :browsing => 17
  999, 249_999, :year    => 34
  1_000, 250_000, :now   => 100
  1 << 62, 1 << 62, :now => 100
}
