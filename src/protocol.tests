test "each number is accepted from its least to its most, and refused beyond them" {
  for (request, least, most) in [
    ("SUN all #", 0, 1_400),
    ("SUN all.# 0", 1, 4),
    ("CLOUD # 1 1", 0, 100),
    ("CLOUD 0 # 1", 1, 1_000),
    ("CLOUD 0 1 #", 1, 3_600),
    ("WIND #", 0, 150),
    ("DEMAND #", 0, 10_000_000),
    ("FLOOR #", 0, 100),
    ("TRACK all #", 0, 100),
    ("VALVE all #", 0, 100),
    ("PUMP #", 0, 100),
    ("STEP #", 1, 86_400),
    ("PACE #", 0, 3_600),
    ("AT # CLEAR", 0, 1_000_000_000),
    ("AT +# CLEAR", 0, 1_000_000_000),
    ("AT 0 EVERY # CLEAR", 1, 1_000_000_000),
  ] {
    for amount in [least, most] { expect parse(request.replace("#", "{amount}")) succeeds }
    for amount in [least - 1, most + 1] {
      expect parse(request.replace("#", "{amount}")) fails Refusal.bad
    }
  }
}

// An unknown command closes the connection, so a known one mustn't be taken for that.
test "every command with too many words is refused for its arguments" {
  commands = "SUN CLOUD CLEAR WIND DEMAND TRACK STOW VALVE PUMP STEP PACE STATUS LOOPS ENERGY"
    + " CANCEL PLAN LOG FLOOR"
  for command in commands.words() { expect parse("{command} 1 1 1 1") fails Refusal.args }
}

expect parse([0xff]) fails Refusal.unknown
expect parse("") fails Refusal.unknown

test "a booking holds the request that its words make alone" {
  orders =
    "SUN 1-2.3 900,CLOUD 1 2 3,CLEAR,WIND 5,DEMAND 7,TRACK 1,STOW all,VALVE 2 9,PUMP 4,PACE 6"
  repeat = each("", "EVERY 2")
  for line in "{orders},FLOOR 8,STATUS,ENERGY,LOOPS 2".split(',') {
    :book(booked) = parse("AT 5 {repeat} {line}") else panic("a booking")
    expect booked.wording == line.upper_ascii()
    expect parse(line) == :now(booked.request)
  }
}

test "a request that's left out is refused first, then what's faulty in the booking itself" {
  for rest in ["", "x", "STATUS", "x EVERY", "x EVERY 0", "5 EVERY STATUS", "5 CLEAR 1"] {
    expect parse("AT {rest}") fails Refusal.args
  }

  for time in ["x", "+", "++1", "-0", "1.5", "5 EVERY +1", "5 EVERY 1 EVERY 1"] {
    for request in ["CLEAR", "WIND"] { expect parse("AT {time} {request}") fails Refusal.bad }
  }

  for request in [
    "STEP", "LOG", "PLAN", "AT", "AT 9 CLEAR", "LOOPS all", "LOOPS 1-1", "LOOPS 1 2",
  ] {
    expect parse("AT 5 {request}") fails Refusal.bad
  }
}
