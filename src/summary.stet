// A short, exact account of which entries a journal has, so that a peer can send just the others.
import ./journal { Entry, EntryId, Journal }

pub data Summary {
  unbroken: Map<Text, Size>,  // For each author, how many entries it has before the first gap.
  beyond_gaps: Set<EntryId>,  // The rest, which came after a message that was lost.
}

pub fn Summary.of(journal: Journal) -> Summary {
  claim every id: EntryId { result.covers(id) == journal.entries.has(id) }

  var summary = Summary { unbroken: Map(), beyond_gaps: Set() }
  for id, _ in journal.entries {
    invariant every other: EntryId {
      if summary.covers(other) { journal.entries.has(other) }
    }

    invariant every other, _ in journal.entries { _rest.has(other) or summary.covers(other) }

    count = summary.unbroken.get_or_insert_by(id.author, () => count_unbroken(journal, id.author))
    if id.number > count { summary.beyond_gaps.add(id) }
  }

  summary
}

fn count_unbroken(journal: Journal, author: Str) -> Size {
  claim every id: EntryId {
    if id.author == author and id.number <= result { journal.entries.has(id) }
  }

  var next = EntryId { author, number: 1 }
  while journal.entries.has(next) { next.number += 1 }

  next.number - 1
}

pub fn Summary.covers(self, id: EntryId) -> Bool {
  id.number <= (@unbroken.get(id.author) else 0) or @beyond_gaps.has(id)
}

// The journal's entries that this summary lacks. Retractions come first, so that a contact that's
// cut short only passes on a link without its retraction if that was lost or delayed.
pub fn Summary.needs_from(self, journal: Journal) -> List<Entry> {
  claim every entry: Entry {
    result.has(entry) == (journal.entries.get(entry.id) == entry.content and not @covers(entry.id))
  }

  var missing = List<Entry>()
  for id, content in journal.entries {
    invariant every entry: Entry {
      missing.has(entry)
        == (journal.entries.get(entry.id) == entry.content
          and not @covers(entry.id)
          and not _rest.has(entry.id))
    }

    if not @covers(id) { missing.push(Entry { id, content }) }
  }

  missing.sorted_by(entry => entry.content is not :retraction(_))
}
