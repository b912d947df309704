// The commands that a caller may send after signing in, and the reasons for refusing one.
import ./calls { CallId }
import ./units { Priority, Rate }

pub const max_line_size = 1_024
pub const page_size = 100

pub data Dial { to: Text, priority: Priority, preferred: Rate, minimum: Rate }
  where 1 <= minimum <= preferred

pub type Command =
  | dial(Dial)
  | answer(CallId)
  | say(call: CallId, words: Text)
  | hang_up(CallId)
  | set_priority(call: CallId, priority: Priority)
  // The rate is judged once the caller and the site have been.
  | set_capacity(site: Text, rate: Int)
  | ping
  | list_links
  | list_calls(after: CallId)

// A command runs on the exchange at once, while reading the history may wait for the disk.
pub type Input = command(Command) | read_history(after: Int)

// The reply is `ERR` and the case's name. README.md explains each.
pub type Refusal =
  | syntax
  | bad_priority
  | bad_rate
  | no_such_site
  | same_site
  | not_allowed
  | link_down
  | unattended
  | too_many_calls
  | busy
  | no_such_call
  | unanswered
  | suspended
  | too_fast
  | try_later

pub fn parse(line: [u8]) -> Input {
  text = line.utf8() else fail Refusal.syntax
  match text.words().list() {
    ["HISTORY"] => :read_history(0)
    ["HISTORY", after] => :read_history(parse_number(after))
    else => :command(parse_command(text))
  }
}

fn parse_command(text: Str) -> Command {
  if text.strip_prefix("SAY ") is some(rest) { return parse_say(rest) }
  match text.words().list() {
    ["DIAL", to, priority, preferred, minimum] =>
      :dial(parse_dial(to, priority, preferred, minimum))
    ["ANSWER", call] => :answer(parse_number(call))
    ["HANGUP", call] => :hang_up(parse_number(call))
    ["PRIORITY", call, priority] => :set_priority(parse_number(call), parse_priority(priority))
    ["CAPACITY", site, rate] => :set_capacity(site, parse_number(rate))
    ["PING"] => :ping
    ["LINKS"] => :list_links
    ["CALLS"] => :list_calls(0)
    ["CALLS", after] => :list_calls(parse_number(after))
    else => fail Refusal.syntax
  }
}

fn parse_number(word: Str) -> Int { word.parse_digits(10) else fail Refusal.syntax }

fn parse_priority(word: Str) -> Priority {
  Priority.of(parse_number(word)) else fail Refusal.bad_priority
}

fn parse_rate(word: Str) -> Rate { Rate.of(parse_number(word)) else fail Refusal.bad_rate }

fn parse_dial(to: Str, priority_word: Str, preferred_word: Str, minimum_word: Str) -> Dial {
  priority = parse_priority(priority_word)
  preferred = parse_rate(preferred_word)
  minimum = parse_rate(minimum_word)
  if not (1 <= minimum <= preferred) { fail Refusal.bad_rate }
  Dial { to, priority, preferred, minimum }
}

fn parse_say(rest: Str) -> Command {
  (call, some(words)) = rest.cut(' ') else fail Refusal.syntax

  // With a control character, such as CR, the words could pass for a notice from the relay.
  for char in words.chars {
    if char.is_unsafe_to_print() { fail Refusal.syntax }
  }

  :say(parse_number(call), words)
}

// A reply of several lines, the first of which counts the rest.
pub fn listing(lines: [Text]) -> Text { "OK {lines.size}" + lines.map(line => "\n{line}").join("") }
