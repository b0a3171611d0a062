// What each booking replied when it was carried out.
must only panic explicitly

import shared_state { Table, Visitor }
import ./plan { Id }

const max_entries = 20_000

pub type EntryNumber = Int where it >= 1

pub data Entry { time: Size, id: Id, reply: Text }

// The entries are in a table so that a change to the plant doesn't copy them.
pub type EventLog {
  pub readonly entries: Table<EntryNumber, Entry> = Table(),
  pub readonly last_number: Size = 0,
}
  // The newest 20,000 are kept, and no others.
  claim every number: EntryNumber {
    @entries.has(number) == (@last_number - 20_000 < number <= @last_number)
  }

pub fn EventLog.new() -> EventLog { EventLog {} }

pub fn EventLog.visit_tables(edit self, edit visitor: Visitor) { @entries.visit(edit visitor) }

// The number of the oldest entry that's kept, or 1 if there are none yet.
pub fn EventLog.first_number(self) -> EntryNumber { max(@last_number - max_entries + 1, 1) }

pub fn EventLog.add(edit self, take entry: Entry) {
  claim @last_number == old @last_number + 1 and @entries.get(@last_number) == old entry
  claim every number: EntryNumber {
    if number < @last_number and @entries.has(number) {
      @entries.get(number) == (old @entries).get(number)
    }
  }

  if @last_number >= max_entries { @entries.remove(@first_number()) }
  @last_number += 1
  @entries.put(@last_number, entry)
}
