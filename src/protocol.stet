// The commands that a caller may send after signing in, and the reasons for refusing one.

pub const max_line_size = 1_024

pub type Command = ping | list_links

// The reply is `ERR` and the case's name. README.md explains each.
pub type Refusal = | syntax

// The line doesn't begin with a command, so its sender may be speaking another protocol.
pub data UnknownCommand {}

pub fn parse(line: [u8]) -> Command {
  text = line.utf8() else fail UnknownCommand {}
  match text.words().list() {
    ["PING"] => :ping
    ["LINKS"] => :list_links
    [] | ["PING" | "LINKS", ..] => fail Refusal.syntax
    else => fail UnknownCommand {}
  }
}

// A reply of several lines, the first of which counts the rest.
pub fn listing(lines: [Text]) -> Text { "OK {lines.size}" + lines.map(line => "\n{line}").join("") }
