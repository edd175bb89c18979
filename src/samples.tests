// Builds entries and journals for the other tests.
import ./geometry { Offset }
import ./journal { Entry, EntryId, EntryNumber, Journal, Measurement }

pub fn amal(number: EntryNumber) -> EntryId { EntryId { author: "amal", number } }
pub fn badr(number: EntryNumber) -> EntryId { EntryId { author: "badr", number } }

pub fn link_entry(id: EntryId, from: Str, to: Str, offset: Offset = Offset {}) -> Entry {
  Entry { id, content: :link(Measurement { from, to, offset }) }
}

pub fn retraction_entry(id: EntryId, link: EntryId) -> Entry {
  Entry { id, content: :retraction(link) }
}

pub fn journal_of(entries: [Entry]) -> Journal {
  var merged = Journal.new()
  for entry in entries { merged.add(entry) }
  merged
}
