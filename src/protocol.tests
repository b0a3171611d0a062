test "each number is accepted from its least to its most, and refused beyond them" {
  for (request, least, most) in [
    ("SUN all #", 0, 1_400),
    ("SUN all.# 0", 1, 4),
    ("CLOUD # 1 1", 0, 100),
    ("CLOUD 0 # 1", 1, 1_000),
    ("CLOUD 0 1 #", 1, 3_600),
    ("WIND #", 0, 150),
    ("DEMAND #", 0, 10_000_000),
    ("TRACK all #", 0, 100),
    ("VALVE all #", 0, 100),
    ("PUMP #", 0, 100),
    ("STEP #", 1, 86_400),
    ("PACE #", 0, 3_600),
  ] {
    for amount in [least, most] { expect parse(request.replace("#", "{amount}")) succeeds }
    for amount in [least - 1, most + 1] {
      expect parse(request.replace("#", "{amount}")) fails Refusal.bad
    }
  }
}

// An unknown command closes the connection, so a known one mustn't be taken for that.
test "every command with too many words is refused for its arguments" {
  commands = "SUN CLOUD CLEAR WIND DEMAND TRACK STOW VALVE PUMP STEP PACE STATUS LOOPS ENERGY"
  for command in commands.words() { expect parse("{command} 1 1 1 1") fails Refusal.args }
}

expect parse([0xff]) fails Refusal.unknown
