import ./helpers { Outage }

const readme: Str = embed "../README.md"
const source: Str = embed "mirrors.stet"

test "a mirror that goes silent gets under 1% of the choices on the second day" {
  expect policy.half_life == 24h
  expect Outage { north: 99, south: 90, seed: 1 }.silent_share(policy, 10s) < 0.01
}

test "the policy moves away from a silent option" (outage: Outage) {
  expect outage.is_escaped_by(policy)
}

test "the README shows this program" {
  expect readme.contains(source.replace("import bandit", "import local/bandit"))
}

test "the README has no policy to copy but this one and the restart example's, which are tested" {
  expect readme.count("Policy \{") == 2
}
