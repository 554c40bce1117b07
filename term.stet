import time { Date }

// How long an allowance lasts. One that lasts through a date is still good on that date.
pub type Term = forever | through(Date)

// It's saved as "forever" or as a date, and isn't optional, so a term that's lost isn't made
// endless.
pub Term is Shown, FromText {
  fn text(self) -> Text {
    match self {
      :forever => "forever"
      :through(last_day) => "{last_day}"
    }
  }

  fn read(text: Str) -> Term? {
    if text == "forever" { Term.forever } else { Term.through(try Date.parse(text)) }
  }
}

pub fn Term.covers(self, today: Date) -> Bool {
  claim result == lasts(self, today)

  match self {
    :forever => true
    :through(last_day) => today <= last_day
  }
}

pub fn shorter(a: Term, b: Term) -> Term {
  claim every day: Date { result.covers(day) == (a.covers(day) and b.covers(day)) }

  if b is :through(last_day) and a.covers(last_day) { b } else { a }
}

// What the claims mean by a term that hasn't expired.
pub spec fn lasts(lasting: Term, today: Date) -> Bool {
  if lasting is :through(last_day) { today <= last_day } else { true }
}
