// The lines that clients send and receive. README.md describes them.
import ./sheet { Word }
import ./show { Refusal, Role }

pub data Join { production: Text, role: Role }

pub fn parse_join(line: [u8]) -> Join? {
  ["join", production, role] = (try line.utf8()).words().list() else return none
  Join { production, role: try parse_role(role) }
}

fn parse_role(name: Str) -> Role? {
  if name == sheet.manager_name { :manager } else { :operator(try Word.of(name)) }
}

pub fn refusal_line(refusal: Refusal) -> Text { "ERR {refusal.name}\n" }
