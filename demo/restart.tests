import bandit { Counts }
import sim
import server/scenarios { move_clock, read_file, read_file_bytes, run_command, start_command }
import server/scenarios { wait, write_file }
import ../tests/helpers as fixtures { restore_texts, save_texts }
import ./helpers { Outage }

const readme: Str = embed "../README.md"
const source: Str = embed "restart.stet"

// Gives the program a save with one option.
fn write_save(saved_policy: Policy, latest_time: Moment? = none) {
  var mirrors = Bandit<Text>.new(saved_policy)
  if latest_time is some(time) { mirrors.advance(time) }
  _ = mirrors.add("west")
  write_file("mirrors.save", save_texts(mirrors))
}

fn saved() -> Bandit<Text> {
  restore_texts(read_file_bytes("mirrors.save") else panic("a run has saved"))
}

fn ticket_in(printed: Str) -> Ticket? { Ticket.read(try printed.trim().cut_last(' ').1) }

test "tickets outlive a run, and the time between runs counts" with scenarios {
  scenarios.run(main, autostart: false, () => {
    first = run_command("")
    expect first.exit_code == 0 and run_command("").exit_code == 0
    ticket = ticket_in(first.stdout) else panic("a run prints its ticket")
    wait(10m)
    expect run_command("{ticket}").exit_code == 0
    expect saved().counts() == Counts { issued: 3, pending: 1, settled: 1, expired: 1 }
  })
}

test "a run says which of its arguments it couldn't use, and carries on" with scenarios {
  scenarios.run(main, autostart: false, () => {
    expect ticket_in(run_command("").stdout)?.number == 0
    result = run_command("nonsense 99-00000000")
    expect result.stderr.lines()
      == [`"nonsense" isn't a ticket`, `dropped a report: "this bandit didn't issue the ticket"`]
    expect result.exit_code == 0 and ticket_in(result.stdout)?.number == 1
    expect saved().counts() == Counts { issued: 2, pending: 2 }
  })
}

test "twenty runs at once each have their own ticket in the save" with scenarios {
  scenarios.run(main, autostart: false, () => {
    runs = List.filled_by(20, _ => start_command(""))
    for process in runs {
      expect process.wait_for_exit(1m) == 0 and process.stderr() == ""
    }

    tickets = runs.filter_map(process => ticket_in(process.stdout()))
    expect tickets.map(ticket => Int(ticket.number)).sorted() == List.filled_by(20, n => n)
    expect tickets.all(ticket => saved().status(ticket) == :pending)
    expect saved().counts() == Counts { issued: 20, pending: 20 }
  })
}

// A clock that jumps forward looks like a quiet spell, and rightly closes the tickets.
test "however runs overlap or are killed, no printed ticket is lost and no later run waits"
    with scenarios {
  scenarios.run(main, autostart: false, () => {
    runs = simulate(except: [:clock_jump], () => {
      started = List.filled_by(3, _ => start_command(""))
      for process in started { _ = process.wait_for_exit(10m) }
      started
    })

    later = start_command("")
    expect later.wait_for_exit(1s) == 0
    for process in runs + [later] {
      if process.exit_code() == 0 or not process.stdout().is_empty() {
        expect ticket_in(process.stdout()) is some(ticket) and saved().status(ticket) is not none
      }
    }
  })
}

test "a save with another policy gets a warning, and is used" with scenarios {
  scenarios.run(main, autostart: false, () => {
    brief = Policy { ..policy, expire_after: 1s, close_after: 2s }
    write_save(brief)
    result = run_command("")
    expect result.exit_code == 0 and result.stdout.starts_with("trying west, with ticket 0-")
    expect result.stderr.contains("the save's policy differs")
    expect saved().policy() == brief
  })
}

test "it warns exactly when any part of the save's policy differs" (other: Policy) with scenarios {
  saved_policy = each(
    policy,
    other,
    Policy { ..policy, expire_after: min(other.expire_after, policy.close_after) },
    Policy { ..policy, unanswered: other.unanswered },
    Policy { ..policy, late_reports: other.late_reports },
    Policy { ..policy, close_after: max(other.close_after, policy.expire_after) },
    Policy { ..policy, half_life: other.half_life },
  )

  scenarios.run(main, autostart: false, () => {
    write_save(saved_policy)
    result = run_command("")
    expect result.exit_code == 0 and ticket_in(result.stdout) is not none
    expect result.stderr.lines().size == Int(saved_policy != policy)
    expect saved().policy() == saved_policy
  })
}

test "it warns that the wall clock is a day behind, until it has caught up" with scenarios {
  sim.set_max_delay(0ms)  // The disk takes no time, so the gap is exact.
  scenarios.run(main, autostart: false, () => {
    write_save(policy, Clock.now() + 24h)
    behind = run_command("")
    expect behind.exit_code == 0 and behind.stdout.starts_with("trying west, with ticket 0-")
    expect behind.stderr.contains("the wall clock is 86400s behind the save")

    wait(24h + 1s)
    caught_up = run_command("")
    expect caught_up.exit_code == 0 and caught_up.stderr == ""
  })
}

// How far the wall clock is moved between two runs, in milliseconds.
type Shift = Int where -1_000_000_000_000 <= it <= 1_000_000_000_000

test "each run either counts the time since the save, or says how far behind the wall clock is" (
  shifts: [Shift; 3],
) with scenarios {
  sim.set_max_delay(0ms)
  scenarios.run(main, autostart: false, () => {
    expect run_command("").stderr == ""
    for shift in shifts {
      saved_at = saved().latest_time() else panic("a choice has been made")
      move_clock(shift * 1ms)
      wall_time = Clock.now()
      result = run_command("")
      expect result.exit_code == 0 and saved().latest_time() == max(wall_time, saved_at)
      if wall_time < saved_at {
        expect result.stderr.contains("the wall clock is {saved_at - wall_time} behind the save")
      } else {
        expect result.stderr == ""
      }
    }
  })
}

test "the clock carries on from the save, if the wall clock has been set back" {
  latest_time = Clock.now() + 24h
  clock = SteadyClock(latest_time)
  sim.sleep(10m)
  expect clock.now() == latest_time + 10m
}

test "a save that's refused isn't written over" with scenarios {
  scenarios.run(main, autostart: false, () => {
    write_file("mirrors.save", "a shopping list")
    expect run_command("").exit_code == 1 and read_file("mirrors.save") == "a shopping list"
  })
}

test "the policy moves away from a silent option" (outage: Outage) {
  expect outage.is_escaped_by(policy)
}

test "the README shows this program" {
  expect readme.contains(source.replace("import bandit", "import local/bandit"))
}
