// What the broker needs in order to start.
import json
import shlex
import server/scenarios { run_command }
import ../main { send, tempest, token_for, with_files }

with scenarios

test "the broker doesn't start without good cue sheets and tokens" {
  files: [(Str, [u8])] = [
    ("bad/hamlet.json", `{"departments": {"manager": {}}, "scenes": []}`),
    ("bad/tempest.json", tempest),
    ("good/tempest.json", tempest),
    ("none/notes.txt", ""),
    ("none/.tempest.json", tempest),
  ]
  with_files(files, () => {
    bad = run_command("--listen 127.0.0.1:8090 --sheets bad")
    expect bad.exit_code == 2
    expect bad.stderr.contains("hamlet.json") and bad.stderr.contains("can't be called manager")

    empty = run_command("--listen 127.0.0.1:8090 --sheets none")
    expect empty.exit_code == 2 and empty.stderr.contains("has no cue sheets")

    no_tokens = run_command("--listen 127.0.0.1:8090 --sheets good")
    expect no_tokens.exit_code == 2 and no_tokens.stderr.contains("CUE_TOKENS")
  })
}

// Lists a token as README.md says to. The broker has to refuse to start, or else admit the token to
// its own role, and not as the manager. Returns whether it started.
fn starts_with_role(production: Str, department: Text) -> Bool {
  source = `{"scenes": [], "departments": {` + json.encode(department) + `: {}}}`
  token = token_for("the-deputy")
  tokens = shlex.join(["{production}/{department}:{token}"])
  var has_started = false
  with_files([("sheets/{production}.json", source)], () => {
    broker = scenarios.start_command("CUE_TOKENS={tokens} --listen 127.0.0.1:8090 --sheets sheets")
    if broker.wait_for_exit(1s) is some(code) {
      expect code == 2
      return
    }

    has_started = true
    expect send("intruder", "join {production} manager deputy:{token}") == ["ERR bad_token"]
    expect send("deputy", "join {production} {department} {token}") == ["OK"]
  })

  has_started
}

test "a colon in a department's name doesn't make its token the manager's" {
  expect starts_with_role("tempest", "deputy")
  expect not starts_with_role("tempest", "manager:deputy")
}

test "whatever names the broker starts with, their tokens work" {
  mark = each("!\"#$%&'()*+,-./:;<=>?@[\\]^_`\{|}~é".char_list())
  name = each("{mark}a", "a{mark}b", "a{mark}")
  (production, department) = each((name, Text("lights")), (Text("tempest"), name))
  if production.has('/') { return }  // It's the name of a file.

  has_started = starts_with_role(production, department)

  // These are too common in names to be refused.
  if name is "a-b" | "a_b" | "a.b" | "a'b" | "a&b" | "aéb" { expect has_started }
}

test "the broker doesn't start with a control character in a token" {
  tokens = shlex.join(["tempest/manager:correct{each("\t", "\r", "\u{b}", "\u{c}")}horse battery"])
  with_files([("sheets/tempest.json", tempest)], () => {
    broker = run_command("CUE_TOKENS={tokens} --listen 127.0.0.1:8090 --sheets sheets")
    expect broker.exit_code == 2 and broker.stderr.contains("CUE_TOKENS")
  })
}

test "a token under 16 bytes works, and gets a warning that doesn't repeat it" {
  (size, is_warned) = each((15, true), (16, false))
  token = "open-sesame-now!".first_bytes(size)
  with_files([("sheets/tempest.json", tempest)], () => {
    broker = scenarios.start_command(
      "CUE_TOKENS=tempest/manager:{token} --listen 127.0.0.1:8090 --sheets sheets"
    )
    expect broker.wait_for_exit(1s) is none
    expect send("manager", "join tempest manager {token}").last() == "OK"
    expect broker.stderr().contains("a token under 16 bytes") == is_warned
    expect not broker.stderr().contains(token)
  })
}
