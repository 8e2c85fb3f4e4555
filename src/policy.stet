// What an application declares about its tickets and its evidence.

import ./record { Outcome }
import ./tally { HalfLife }

// What a ticket counts as once it has expired.
pub type Unanswered = ignored | counted_as(Outcome)

// What happens to a report for a ticket that has expired.
pub type LateReports = accepted | refused

pub data Policy {
  // A ticket that's still unanswered this long after its issue expires.
  expire_after: Duration,
  unanswered: Unanswered,
  late_reports: LateReports,

  // A ticket is closed this long after its issue. Its memory is freed, it takes no more reports,
  // and what it counted as stands.
  close_after: Duration,

  // An outcome's weight halves in this time. With none, evidence never fades.
  half_life: HalfLife?,
} where 0s < expire_after <= close_after
