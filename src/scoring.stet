// Estimates what a lead is worth from the prospect's answers. Nobody checks those, so they're read
// in bands, and no answer can make a lead worth more than 100 points.
must not panic

pub type Points = Int where 0 <= it <= 100
pub type Count = Int where it >= 0

// How soon the prospect means to buy.
pub table Timing | factor: Int {
  now            | 4
  quarter        | 3
  year           | 2
  browsing       | 1
}

pub data Answers { employees: Count, budget: Count, timing: Timing }

// In the order that CALL has them.
pub fn Answers.text(self) -> Text { "{@employees} {@budget} {@timing.name}" }

table size_points(employees: Count) -> Int {
  0..=9     => 1
  10..=49   => 2
  50..=249  => 4
  250..=999 => 7
  else      => 10
}

table budget_points(dollars: Count) -> Int {
  0..=999          => 1
  1_000..=9_999    => 3
  10_000..=49_999  => 6
  50_000..=249_999 => 10
  else             => 15
}

// The parts of a score.
pub data Estimate { size: Int, budget: Int, timing: Int }

pub fn Answers.estimate(self) -> Estimate {
  Estimate { size: size_points(@employees), budget: budget_points(@budget), timing: @timing.factor }
}

pub fn Answers.score(self) -> Points {
  // No new company is free.
  claim result > 0

  parts = @estimate()
  (parts.size + parts.budget) * parts.timing
}

// More employees, a larger budget or an earlier purchase never makes a lead worth less.
pub proof fn better_answers_never_score_less(worse: Answers, better: Answers) {
  require worse.employees <= better.employees and worse.budget <= better.budget
  require Int(better.timing) <= Int(worse.timing)
  claim worse.score() <= better.score()
}
