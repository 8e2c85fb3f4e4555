import bandit { Policy }

pub const start = Moment.epoch()
pub const hourly = Policy { half_life: 1h }
