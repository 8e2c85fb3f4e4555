import bandit { Policy }

pub const start = Moment.epoch()

pub const hourly = Policy {
  expire_after: 3h,
  unanswered: :ignored,
  late_reports: :accepted,
  close_after: 5h,
  half_life: 1h,
}
