test "the newest 20,000 entries are kept, with their numbers unchanged" {
  (added, first) = each((1, 1), (20_000, 1), (20_001, 2), (20_600, 601))
  var log = EventLog.new()
  for time in 1..=added { log.add(Entry { time, id: 1, reply: "OK" }) }
  expect (log.first_number(), log.last_number) == (first, added)
  expect log.entries.size() == added - first + 1
  expect (log.entries.at(first).time, log.entries.at(added).time) == (first, added)
}
