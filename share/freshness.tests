import ./order { Signature }

fn at_age(age: Duration) -> Freshness {
  logged = Signature { user_id: "olu", name: "Olu", at: Moment.epoch() }
  Freshness.of(Reading { number: 1, level: 212, logged }, logged.at + age)
}

test at_age {
  -5m - 1ms => :future_dated
  -5m       => :fresh
  12h       => :fresh
  12h + 1ms => :overdue
}
