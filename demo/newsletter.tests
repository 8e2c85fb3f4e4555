import system { FakeLog, FakeStdout }
import ./helpers { Outage }

// Returns the percentage of a day's mails that had a subject.
fn percent(printed: Str, day: Int, subject: Str) -> Int {
  line = printed.lines().first_where(line => line.starts_with("Day {day.zero_pad(2)}:"))
    else panic("every day has a line")

  rest = line.cut_text(subject).1 else return 0
  rest.cut('%').0.trim().to_int() else panic("a percentage follows each subject")
}

test "the newsletter follows the best subject as it changes" {
  var stdout = FakeStdout.new()
  code = with Console = edit stdout, Log = FakeLog.new() { main() }
  printed = stdout.out.utf8_lossy()
  expect code == 0
  expect percent(printed, 4, "Sale") >= 90
  expect percent(printed, 8, "Tips") >= 90
  expect percent(printed, 12, "Quiz") >= 90
  expect printed.cut_text("Quiz joins.").1 is some(rest) and not rest.contains("Sale")
}

test "the policy moves away from a silent option" (outage: Outage) {
  expect outage.is_escaped_by(policy)
}
