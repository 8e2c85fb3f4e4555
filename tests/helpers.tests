// Fixtures for the tests here, and for those beside the code.

import bandit { Bandit, Policy }

pub const start = Moment.epoch()
pub const forever = Duration.from_seconds(Int.max_value())

pub const expires_3h_closes_5h = Policy {
  expire_after: 3h,
  unanswered: :ignored,
  late_reports: :accepted,
  close_after: 5h,
  half_life: 1h,
}

pub const expires_10m_closes_1h = Policy {
  expire_after: 10m,
  unanswered: :counted_as(:failure),
  late_reports: :accepted,
  close_after: 1h,
  half_life: 30m,
}

// An option that can't be copied or compared.
pub unique type Connection { pub host: Text }

pub fn save_texts(texts: Bandit<Text>) -> List<u8> { texts.save(text => copy text.bytes) }

pub fn restore_texts(save: [u8]) -> Bandit<Text> {
  Bandit<Text>.restore(save, written => written.utf8())
}
