// Picks readings out of a reply, for the tests of any module.

// What follows `name=`.
pub fn reading(reply: Str, name: Str) -> Text {
  for word in reply.words() {
    if word.strip_prefix("{name}=") is some(value) { return value }
  }

  panic("{reply} has no {name}")
}

// A reading's digits without their decimal point, so that 2.040 kg/s is 2,040 grams a second.
pub fn number(reply: Str, name: Str) -> Int { digits(reading(reply, name)) }

// The same for a reading that has a number for each mirror.
pub fn numbers(reply: Str, name: Str) -> List<Int> {
  reading(reply, name).split(',').map(value => digits(value))
}

// One of the meters in the reply to ENERGY.
pub fn joules(energy: Str, meter: Str) -> Int { number(energy, "{meter}_mj") }

fn digits(value: Str) -> Int {
  value.replace(".", "").to_int() else panic("{value} isn't a number")
}
