import bandit { Counts }
import sim
import system { FakeDisk, FakeEnv, FakeLog, FakeStdout }
import ./helpers { Outage }

const readme: Str = embed "../README.md"
const source: Str = embed "restart.stet"

with Fs, Disk, FileInfo, FileControl = FakeDisk.new()

// Runs the program, and returns the ticket that it printed.
fn run(arguments: List<Text>) -> Text {
  var stdout = FakeStdout.new()
  env = FakeEnv { arguments }
  code = with Console = edit stdout, Env = env { main() }
  expect code == 0
  stdout.out.utf8_lossy().trim().cut_last(' ').1 else panic("the ticket comes last")
}

test "tickets outlive a run, and the time between runs counts" {
  first = run([])
  _ = run([])
  sim.sleep(10m)
  _ = run([first])
  expect load().counts() == Counts { issued: 3, pending: 1, settled: 1, expired: 1 }
}

test "the clock carries on from the save, if the wall clock has been set back" {
  latest_time = Clock.now() + 24h
  clock = SteadyClock(latest_time)
  sim.sleep(10m)
  expect clock.now() == latest_time + 10m
}

test "a save that's refused isn't written over" {
  io.save("mirrors.save", "a shopping list")
  code = with Console = FakeStdout.new(), Env = FakeEnv.new(), Log = FakeLog.new() { main() }
  expect code == 1 and io.read("mirrors.save") == "a shopping list".bytes
}

test "the policy moves away from a silent option" (outage: Outage) {
  expect outage.is_escaped_by(policy)
}

test "the README shows this program" {
  expect readme.contains(source.replace("import bandit", "import local/bandit"))
}
