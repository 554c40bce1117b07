import time { Date }

// How long an allowance lasts. One that lasts through a date is still good on that date.
pub type Term = forever | through(Date)

pub fn Term.covers(self, today: Date) -> Bool {
  match self {
    :forever => true
    :through(last_day) => today <= last_day
  }
}

pub fn shorter(a: Term, b: Term) -> Term {
  if b is :through(last_day) and a.covers(last_day) { b } else { a }
}
