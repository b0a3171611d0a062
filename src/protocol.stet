// Parses a line into a request. README.md lists the commands.
import ./dispatch { Demand }
import ./event_log { EntryNumber }
import ./field { Selection }
import ./heat_loop { Adjustment }
import ./mirror { Sunshine }
import ./pipe { Position }
import ./plan { Id, Interval }
import ./plant { Pace }
import ./simulation { Seconds }
import ./sky { Cloud, SecondsPerLoop }
import ./units { LoopCount, Percent }
import ./wind

pub type Request =
  | poll(Poll)
  | order(Order)
  | step(Seconds)
  | book(Timed)
  | cancel(Id)
  | cancel_all
  | plan(Id)
  | log(EntryNumber)

// A request that can be booked for later.
pub type Bookable = poll(Poll) | order(Order)

// What a client asks to have booked.
pub data Timed { time: Time, interval: Interval?, request: Bookable, wording: Text }

pub type Time = on_clock(TimeNumber) | from_now(TimeNumber)
pub type TimeNumber = Int where 0 <= it <= 1_000_000_000

pub type Poll = status | energy | loops(Selection)

pub type Order =
  | wind(wind.Speed)
  | cloud(Cloud)
  | clear
  | demand(Demand)
  | floor(Percent)
  | pump(Percent)
  | pace(Pace)
  | adjust(Selection, Adjustment)

// Why a request was refused. The client gets "ERR" and the case's name.
pub type Refusal =
  | unknown  // There's no such command.
  | args     // It has the wrong number of arguments.
  | bad      // An argument is malformed or out of range.

pub fn parse(line: [u8]) -> Request {
  text = line.utf8_lossy().upper_ascii()
  words = text.words().list()
  if words[..] is ["AT", ..] { :book(timed(words[1..])) } else { untimed(words) }
}

fn untimed(words: [Str]) -> Request {
  match words {
    ["STATUS"] => :poll(:status)
    ["ENERGY"] => :poll(:energy)
    ["LOOPS"] => :poll(:loops(:all))
    ["LOOPS", which] => :poll(:loops(loops(which)))
    ["SUN", which, amount] => {
      (selection, at) = mirrors(which)
      sunshine = Sunshine.of(number(amount)) else fail Refusal.bad
      :order(:adjust(selection, :sunshine(at, sunshine)))
    }
    ["WIND", speed] => :order(:wind(wind.Speed.of(number(speed)) else fail Refusal.bad))
    ["CLOUD", shade, width, seconds] => :order(:cloud(Cloud {
      shade: percent(shade),
      width: LoopCount.of(number(width)) else fail Refusal.bad,
      seconds_per_loop: SecondsPerLoop.of(number(seconds)) else fail Refusal.bad,
    }))
    ["CLEAR"] => :order(:clear)
    ["DEMAND", kw] => :order(:demand(Demand.of(number(kw)) else fail Refusal.bad))
    ["FLOOR", level] => :order(:floor(percent(level)))
    ["TRACK", which] => track(which, 100)
    ["TRACK", which, focus] => track(which, percent(focus))
    ["STOW", which] => track(which, 0)
    ["VALVE", which, opening] => :order(:adjust(loops(which), :valve(percent(opening))))
    ["PUMP", available] => :order(:pump(percent(available)))
    ["PACE", pace] => :order(:pace(Pace.of(number(pace)) else fail Refusal.bad))
    ["STEP", seconds] => :step(Seconds.of(number(seconds)) else fail Refusal.bad)
    ["CANCEL", "ALL"] => :cancel_all
    ["CANCEL", which] => :cancel(id(which))
    ["PLAN"] => :plan(1)
    ["PLAN", first] => :plan(id(first))
    ["LOG"] => :log(1)
    ["LOG", first] => :log(EntryNumber.of(number(first)) else fail Refusal.bad)
    [word, ..] if is_command(word) => fail Refusal.args
    else => fail Refusal.unknown
  }
}

fn is_command(word: Str) -> Bool {
  is_always_bookable(word) or word is "LOOPS" | "STEP" | "CANCEL" | "PLAN" | "LOG"
}

fn is_always_bookable(word: Str) -> Bool {
  word is "STATUS" | "ENERGY" | "SUN" | "WIND" | "DEMAND" | "TRACK" | "STOW" | "VALVE" | "PUMP"
    | "CLOUD" | "CLEAR" | "PACE" | "FLOOR"
}

// Reads the words after AT.
fn timed(words: [Str]) -> Timed {
  repeats = words is [_, "EVERY", ..]
  start = if repeats { 3 } else { 1 }
  if words.size <= start { fail Refusal.args }
  Timed {
    time: time(words[0]),
    interval: if repeats { Interval.of(number(words[2])) else fail Refusal.bad } else { none },
    request: bookable(words[start..]),
    wording: words[start..].join(" "),
  }
}

// Reads "1800" or "+60".
fn time(word: Str) -> Time {
  seconds = TimeNumber.of(number(word.trim_prefix("+"))) else fail Refusal.bad
  if word.starts_with("+") { :from_now(seconds) } else { :on_clock(seconds) }
}

// What can't be booked is refused for that, whatever else is wrong with it.
fn bookable(words: [Str]) -> Bookable {
  match words {
    ["LOOPS", which] => :poll(:loops(:span(index(which), index(which))))
    [word, ..] if is_always_bookable(word) => match untimed(words) {
      :poll(poll) => :poll(poll)
      :order(order) => :order(order)
      else => panic("only polls and orders are bookable")
    }
    else => fail Refusal.bad
  }
}

fn track(which: Str, focus: Percent) -> Request {
  (selection, at) = mirrors(which)
  :order(:adjust(selection, :order(at, focus)))
}

// Reads "ALL", "3" or "3-5".
fn loops(word: Str) -> Selection {
  if word == "ALL" { return :all }
  (before, after) = word.cut('-')
  (first, last) = (index(before), index(after else before))
  if first > last { fail Refusal.bad }
  :span(first, last)
}

// Reads some loops, and perhaps one mirror's place in each of them, as in "3-5.2".
fn mirrors(word: Str) -> (Selection, Position?) {
  (before, after) = word.cut('.')
  place = after else return (loops(before), none)
  at = Position.of(index(place)) else fail Refusal.bad
  (loops(before), at)
}

// Clients count loops and mirrors from 1.
fn index(word: Str) -> Size { Size.of(number(word) - 1) else fail Refusal.bad }

fn id(word: Str) -> Id { Id.of(number(word)) else fail Refusal.bad }

fn percent(word: Str) -> Percent { Percent.of(number(word)) else fail Refusal.bad }

fn number(word: Str) -> Int { word.parse_digits(10) else fail Refusal.bad }
