// Parses a line into a request. README.md lists the commands.
import ./wind

pub type Request = poll(Poll) | order(Order)

pub type Poll = | status

pub type Order = | wind(wind.Speed)

// Why a request was refused. The client gets "ERR" and the case's name.
pub type Refusal =
  | unknown  // There's no such command.
  | args     // It has the wrong number of arguments.
  | bad      // An argument is malformed or out of range.

pub fn parse(line: [u8]) -> Request {
  text = (line.utf8() else fail Refusal.unknown).upper_ascii()
  match text.words().list()[..] {
    ["STATUS"] => :poll(:status)
    ["WIND", speed] => :order(:wind(wind.Speed.of(number(speed)) else fail Refusal.bad))
    [word, ..] if is_command(word) => fail Refusal.args
    else => fail Refusal.unknown
  }
}

fn is_command(word: Str) -> Bool { word is "STATUS" | "WIND" }

fn number(word: Str) -> Int { word.parse_digits(10) else fail Refusal.bad }
