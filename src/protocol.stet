// Parses a line into a request. README.md lists the commands.
import ./dispatch { Demand }
import ./event_log { EntryNumber }
import ./heat_loop { Adjustment }
import ./mirror { Sunshine }
import ./pipe { Position }
import ./plan { Id, Interval }
import ./plant { Pace }
import ./selection { Selection }
import ./simulation { Seconds }
import ./sky { Cloud, SecondsPerLoop }
import ./units { LoopCount, Percent }
import ./wind

pub type Request =
  | now(Bookable)
  | step(Seconds)
  | book(Timed)
  | cancel(Id)
  | cancel_all
  | plan(Id)
  | log(EntryNumber)

// A request to the plant itself, which may be for now or booked for later.
pub type Bookable = poll(Poll) | order(Order)

// What a client asks to have booked.
pub data Timed { time: Time, interval: Interval?, request: Bookable, wording: Text }

pub type Time = on_clock(TimeNumber) | from_now(TimeNumber)
pub type TimeNumber = Int where 0 <= it <= 1_000_000_000

pub type Poll = status | energy | loops(Selection)

pub type Order =
  | wind(wind.Speed)
  | cloud(Cloud)
  | clear
  | demand(Demand)
  | floor(Percent)
  | pump(Percent)
  | pace(Pace)
  | adjust(Selection, Adjustment)

// Why a request was refused. The client gets "ERR" and the case's name.
pub type Refusal =
  | unknown  // There's no such command.
  | args     // It has the wrong number of arguments.
  | bad      // An argument is malformed or out of range.

pub fn parse(line: [u8]) -> Request {
  text = line.utf8_lossy().upper_ascii()
  words = text.words().list()
  if words.is_empty() { fail Refusal.unknown }
  (command, arguments) = (words[0], words[1..])
  match command {
    "AT" => :book(timed(arguments))
    "STEP" => :step(Seconds.of(number(one(arguments))) else fail Refusal.bad)
    "CANCEL" => if arguments is ["ALL"] { :cancel_all } else { :cancel(id(one(arguments))) }
    "PLAN" => :plan(id(optional(arguments) else "1"))
    "LOG" => :log(EntryNumber.of(number(optional(arguments) else "1")) else fail Refusal.bad)
    else => :now(poll_or_order(command, arguments) else fail Refusal.unknown)
  }
}

// Returns none if the command is neither.
fn poll_or_order(command: Str, arguments: [Str]) -> Bookable? {
  match command {
    "STATUS" => bare(:poll(:status), arguments)
    "ENERGY" => bare(:poll(:energy), arguments)
    "LOOPS" => :poll(:loops(loops(optional(arguments) else "ALL")))
    "SUN" => {
      [which, amount] = arguments else fail Refusal.args
      (selection, at) = mirrors(which)
      sunshine = Sunshine.of(number(amount)) else fail Refusal.bad
      :order(:adjust(selection, :sunshine(at, sunshine)))
    }
    "WIND" => :order(:wind(wind.Speed.of(number(one(arguments))) else fail Refusal.bad))
    "CLOUD" => {
      [shade, width, seconds] = arguments else fail Refusal.args
      :order(:cloud(Cloud {
        shade: percent(shade),
        width: LoopCount.of(number(width)) else fail Refusal.bad,
        seconds_per_loop: SecondsPerLoop.of(number(seconds)) else fail Refusal.bad,
      }))
    }
    "CLEAR" => bare(:order(:clear), arguments)
    "DEMAND" => :order(:demand(Demand.of(number(one(arguments))) else fail Refusal.bad))
    "FLOOR" => :order(:floor(percent(one(arguments))))
    "TRACK" => match arguments {
      [which] => track(which, 100)
      [which, focus] => track(which, percent(focus))
      else => fail Refusal.args
    }
    "STOW" => track(one(arguments), 0)
    "VALVE" => {
      [which, opening] = arguments else fail Refusal.args
      :order(:adjust(loops(which), :valve(percent(opening))))
    }
    "PUMP" => :order(:pump(percent(one(arguments))))
    "PACE" => :order(:pace(Pace.of(number(one(arguments))) else fail Refusal.bad))
    else => none
  }
}

// For a command that takes no arguments.
fn bare(request: Bookable, arguments: [Str]) -> Bookable {
  if arguments.is_empty() { request } else { fail Refusal.args }
}

// The argument of a command that takes exactly one.
fn one(arguments: [Str]) -> Str { optional(arguments) else fail Refusal.args }

// The argument of a command that takes one or none.
fn optional(arguments: [Str]) -> Str? {
  if arguments.size > 1 { fail Refusal.args }
  if arguments is [word] { word } else { none }
}

// Reads the words after AT.
fn timed(words: [Str]) -> Timed {
  repeats = words is [_, "EVERY", ..]
  start = if repeats { 3 } else { 1 }
  if words.size <= start { fail Refusal.args }
  Timed {
    time: time(words[0]),
    interval: if repeats { Interval.of(number(words[2])) else fail Refusal.bad } else { none },
    request: bookable(words[start], words[start + 1..]),
    wording: words[start..].join(" "),
  }
}

// Reads "1800" or "+60".
fn time(word: Str) -> Time {
  seconds = TimeNumber.of(number(word.trim_prefix("+"))) else fail Refusal.bad
  if word.starts_with("+") { :from_now(seconds) } else { :on_clock(seconds) }
}

// What can't be booked is refused for that, whatever else is wrong with it.
fn bookable(command: Str, arguments: [Str]) -> Bookable {
  // A log entry is one line, so it has room for just one loop.
  if command == "LOOPS" {
    [which] = arguments else fail Refusal.bad
    return :poll(:loops(:span(index(which), index(which))))
  }

  poll_or_order(command, arguments) else fail Refusal.bad
}

fn track(which: Str, focus: Percent) -> Bookable {
  (selection, at) = mirrors(which)
  :order(:adjust(selection, :order(at, focus)))
}

// Reads "ALL", "3" or "3-5".
fn loops(word: Str) -> Selection {
  if word == "ALL" { return :all }
  (before, after) = word.cut('-')
  (first, last) = (index(before), index(after else before))
  if first > last { fail Refusal.bad }
  :span(first, last)
}

// Reads some loops, and perhaps one mirror's place in each of them, as in "3-5.2".
fn mirrors(word: Str) -> (Selection, Position?) {
  (before, after) = word.cut('.')
  place = after else return (loops(before), none)
  at = Position.of(index(place)) else fail Refusal.bad
  (loops(before), at)
}

// Clients count loops and mirrors from 1.
fn index(word: Str) -> Size { Size.of(number(word) - 1) else fail Refusal.bad }

fn id(word: Str) -> Id { Id.of(number(word)) else fail Refusal.bad }

fn percent(word: Str) -> Percent { Percent.of(number(word)) else fail Refusal.bad }

fn number(word: Str) -> Int { word.parse_digits(10) else fail Refusal.bad }
