// Who may join.
import fake_net
import json
import server/scenarios { checkpoint, close, wait, write_bytes }
import ../main {
  connect, join, join_line, receive, send, tempest, token_for, with_broker, with_crew, with_tokens,
}

with scenarios

test "a connection is closed unless its first line joins a production" {
  (line, answer) = each(
    ("go 1", "ERR join_first"),
    ("join tempest manager", "ERR join_first"),
    ("join tempest manager guess", "ERR bad_token"),
    ("join hamlet lights guess", "ERR bad_token"),  // A stranger can't learn which names exist.
    ("join tempest pyro guess", "ERR bad_token"),
    ("join tempest manager the-secret-of-tempest/manage", "ERR bad_token"),
    ("join tempest manager the-secret-of-tour/manager", "ERR bad_token"),
    ("join tempest sound the-secret-of-tempest/lights", "ERR bad_token"),
    ("join tempest manager the-secret-of-tempest/lights", "ERR bad_token"),
    ("join tempest lights the-secret-of-tour/lights", "ERR bad_token"),
    ("join hamlet lights the-secret-of-hamlet/lights", "ERR no_such_production"),
    ("join tempest pyro the-secret-of-tempest/pyro", "ERR no_such_department"),
  )
  with_broker(() => {
    reply = write_bytes("stranger", "{line}\n", 1s)
    expect reply.bytes() == "{answer}\n" and reply.is_closed()
  })
}

// The JSON form of CUE_TOKENS can hold any token.
fn with_managers_token(token: Text, scenario: fn()) {
  tokens = "\{{json.encode(token).replace("}", `\u007d`)}: \"tempest/manager\"}"
  with_tokens(tokens, tempest, scenario)
}

test "a passphrase is admitted, but only if it matches exactly" {
  (rest, answer) = each(
    (" correct horse battery", "OK"),
    (" correct horse battery\r", "OK"),
    (" correct horse", "ERR bad_token"),
    (" correct horse battery now", "ERR bad_token"),
    (" correct  horse battery", "ERR bad_token"),
    ("", "ERR join_first"),
    (" \t ", "ERR join_first"),
  )
  with_managers_token("correct horse battery", () => {
    expect send("manager", "join tempest manager{rest}").last() == answer
  })
}

const blanks = [" ", "  ", "\t", "\r", "\u{c}"]
const token_pieces = [" ", "  ", "\u{a0}", "a", "join", "manager", ":", ",", "\"", "}", "é"]

type Blank = Int where 0 <= it < blanks.size
type Piece = Int where 0 <= it < token_pieces.size

test "any token is admitted, however the join is spaced, and no near miss is" (
  pieces: [Piece; 6],
  gaps: [Blank; 5],
) {
  middle = pieces.map(at => token_pieces[at]).join("")
  token = "<{middle}>"
  gap = gaps.map(at => blanks[at])
  start = "{gap[0]}join{gap[1]}tempest{gap[2]}manager{gap[3]}"
  with_managers_token(token, () => {
    expect send("manager", "{start}{token}{gap[4]}").last() == "OK"
    for miss in ["{token}{gap[4]}x", "x{gap[4]}{token}", "<{gap[4]}{middle}>", "<{middle}"] {
      expect send("stranger", "{start}{miss}") == ["ERR bad_token"]
      close("stranger")
    }
  })
}

test "a join may have 1,024 bytes" {
  (size, answer) = each((1024, "OK"), (1025, "BYE line_too_long"))
  start = "join tempest manager "
  token = "a b".pad_end(size - start.size, 'c')
  with_managers_token(token, () => { expect send("manager", start + token).last() == answer })
}

test "a token is never repeated or logged, wherever it's typed" {
  with_crew(() => {
    since = checkpoint()
    token = token_for("tempest/lights")
    expect send("early", token) == ["ERR join_first"]
    expect send("muddled", "join tempest {token} lights") == ["ERR bad_token"]
    expect send("wrong", "join tempest sound {token}") == ["ERR bad_token"]
    expect join("spare", "lights") == ["OK"]
    expect join("spare", "lights") == ["ERR bad_command"]
    expect send("spare", "unready {token}") == ["ERR no_such_cue"]
    expect receive("manager") == ["CREW lights=2 sound=1 scenery=1"]
    expect since.places_reached(token) == []
  })
}

// Sends one line from this address, on a connection of its own, and returns the first reply.
fn send_from(address: Str, line: Str) -> Text {
  fake_net.at(address)
  socket = connect()
  _ = Net.write(socket, "{line}\n")
  var reply = List<u8>()
  _ = Net.read(socket, edit reply, 1024)
  reply.utf8_lossy()
}

test "an address that keeps guessing has to wait, but can't lock out the crew" {
  with_broker(() => {
    // Both are public addresses, since private ones aren't limited.
    (guesser, neighbor) = (fake_net.nth_address(1), fake_net.nth_address(3))
    guess = "join tempest manager guess"
    for _ in 0..30 { expect send_from(guesser, guess) == "ERR bad_token\n" }

    expect send_from(guesser, guess) == "ERR try_later\n"
    expect send_from(neighbor, guess) == "ERR bad_token\n"
    expect send_from(guesser, join_line("lights")) == "OK\n"

    wait(2s)
    expect send_from(guesser, guess) == "ERR bad_token\n"
  })
}
