// The forum's rules, and what it costs to break them.

pub type Points = Int where 1 <= it <= 100
pub type Days = Int where 1 <= it <= 36_500

// A strike keeps the points and the expiry date that it was given, so a change to those two columns
// only applies to new strikes. src/history_proofs.stet restates both tables, for the proofs.
pub table Rule | points: Points | days: Days | summary: Str {
  off_topic    | 1              | 30         | "derailing a thread"
  rudeness     | 1              | 90         | "insulting other members or staff"
  spam         | 2              | 90         | "advertising, or posting the same thing repeatedly"
  piracy       | 3              | 180        | "sharing license keys or cracked software"
  privacy      | 4              | 365        | "posting someone else's personal data"
  harassment   | 6              | 365        | "threatening or hounding someone"
}

pub type Penalty = warning | suspension(days: Days)

// `points` includes the strike that's being judged. Penalties are worked out from this table each
// time that they're needed, so a change to it applies to past strikes too.
pub table ladder(points: Int) -> Penalty {
  ..=2   => :warning
  3      => :suspension(1)
  4..=5  => :suspension(3)
  6..=7  => :suspension(7)
  8..=11 => :suspension(30)
  else   => :suspension(365)
}

pub fn Penalty.days_suspended(self) -> Int {
  match self {
    :warning => 0
    :suspension(days) => days
  }
}
