// Whether the water level can be trusted. It only brings a warning, and decides no order's status.
import ./snapshot { Reading }

// A reading is overdue once a whole shift has gone by without one.
const overdue_after = 12h

// A clock that's put right by no more than this doesn't cast doubt on a reading.
const clock_tolerance = 5m

// Briefings save these, so rewording a warning would change what acknowledgments show. Add a case.
pub table Freshness | warning: Str? {
  fresh             | none
  overdue           | "A new reading is overdue. Conditional orders still go by this one."
  not_logged        | "No level has been logged, so no conditional order is in force."
  future_dated      | "This reading is dated in the future, so its age is unknown. Log a new one. Conditional orders still go by this one."
}

pub fn Freshness.of(reading: Reading?, now: Moment) -> Freshness {
  // A level goes without a warning only if it's known to be recent.
  claim (result.warning is none)
    == (reading is some(counted) and -5m <= now - counted.logged.at <= 12h)

  claim (result == :not_logged) == (reading is none)
  claim if reading is some(counted) { (result == :overdue) == (now - counted.logged.at > 12h) }

  logged_at = reading?.logged.at else return :not_logged
  if logged_at - now > clock_tolerance { return :future_dated }
  if now - logged_at > overdue_after { :overdue } else { :fresh }
}
