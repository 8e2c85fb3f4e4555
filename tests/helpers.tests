import bandit { Bandit, Policy }

pub const start = Moment.epoch()

pub const hourly = Policy {
  expire_after: 3h,
  unanswered: :ignored,
  late_reports: :accepted,
  close_after: 5h,
  half_life: 1h,
}

pub fn save_texts(texts: Bandit<Text>) -> List<u8> { texts.save(text => copy text.bytes) }

pub fn restore_texts(save: [u8]) -> Bandit<Text> {
  Bandit<Text>.restore(save, written => written.utf8())
}
