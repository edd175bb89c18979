// Why a contact that loses nothing leaves both laptops with the same entries. From the first quiet
// moment on, each laptop either has a summary on its way, or has or is being sent all that its peer
// has. A contact only ends by itself when nothing is on its way.
part of radio

spec fn Station.has_on_its_way(self, entry: Entry) -> Bool {
  (any message in @outbox.items() { message is :entry(sent) and sent == entry })
    or any message in @late { message is :entry(sent) and sent == entry }
}

spec fn Station.has_summary_on_its_way(self) -> Bool {
  (any message in @outbox.items() { message is :summary(_) })
    or any message in @late { message is :summary(_) }
}

spec fn Station.is_idle(self) -> Bool { @outbox.items().is_empty() and @late.is_empty() }

// The message tells of nothing that isn't in the journal.
spec fn is_true_of(message: Message, journal: Journal) -> Bool {
  match message {
    :entry(entry) => journal.entries.get(entry.id) == entry.content
    :summary(summary) => every id: EntryId {
      if summary.covers(id) { journal.entries.has(id) }
    }
    :up_to_date => true
  }
}

spec fn Station.is_truthful(self) -> Bool {
  (every message in @outbox.items() { is_true_of(message, @laptop.journal) })
    and every message in @late { is_true_of(message, @laptop.journal) }
}

// The peer has no other content for any of this laptop's ids, and none of its entries that it
// lacks. All that this laptop has yet to save came from the peer.
spec fn fits_with(laptop: Laptop, peer: Laptop) -> Bool {
  (every id, content in peer.journal.entries {
    laptop.journal.entries.get(id) == content
      or (not laptop.journal.entries.has(id) and id.author != laptop.name)
  }) and every entry in laptop.unsaved { peer.journal.entries.get(entry.id) == entry.content }
}

// This holds throughout a contact, whatever is lost.
spec fn are_sound(a: Station, b: Station) -> Bool {
  a.is_truthful()
    and b.is_truthful()
    and fits_with(a.laptop, b.laptop)
    and fits_with(b.laptop, a.laptop)
}

spec fn Station.is_catching_up(self, peer: Station) -> Bool {
  @has_summary_on_its_way() or every id, content in peer.laptop.journal.entries {
    @laptop.holds(Entry { id, content }) or peer.has_on_its_way(Entry { id, content })
  }
}

// This holds from the first quiet moment until a message is lost.
spec fn are_catching_up(a: Station, b: Station) -> Bool {
  a.is_catching_up(b) and b.is_catching_up(a)
}

spec fn are_starting(a: Station, b: Station) -> Bool {
  a.is_idle() and b.is_idle() and a.laptop.is_asking() and b.laptop.is_asking()
}

spec fn have_finished(a: Station, b: Station) -> Bool {
  a.is_idle() and b.is_idle() and a.laptop.unsaved.is_empty() and b.laptop.unsaved.is_empty()
}

// It has kept the entry, or answered the summary.
spec fn Station.has_heard(self, message: Message) -> Bool {
  match message {
    :entry(entry) => @laptop.holds(entry)
    :summary(theirs) => every id, content in @laptop.journal.entries {
      theirs.covers(id) or @has_on_its_way(Entry { id, content })
    }
    :up_to_date => true
  }
}

// Since `earlier`, it has only gained unsaved entries and replies to send.
spec fn Station.has_only_listened(self, earlier: Station) -> Bool {
  @laptop.name == earlier.laptop.name
    and @laptop.authored == earlier.laptop.authored
    and identical(@laptop.journal, earlier.laptop.journal)
    and (every entry in earlier.laptop.unsaved { @laptop.unsaved.has(entry) })
    and (every entry: Entry {
      if earlier.has_on_its_way(entry) { @has_on_its_way(entry) }
    })
    and (@has_summary_on_its_way() or not earlier.has_summary_on_its_way())
    and identical(@late, earlier.late)
}

proof fn stay_consistent(before: Laptops, after: Laptops, a: Text, b: Text) {
  require are_consistent(before)
    and before.has(a)
    and before.has(b)
    and after.has(a)
    and after.has(b)
  require has_learned_from(after[a], before[a], before[b]) and after[a].unsaved.is_empty()
  require has_learned_from(after[b], before[b], before[a]) and after[b].unsaved.is_empty()
  require every name: Text {
    name == a or name == b or identical(after.get(name), before.get(name))
  }

  claim are_consistent(after)

  prove every _, laptop in after {
    every id, content in laptop.journal.entries {
      before.has(id.author) and before[id.author].journal.entries.get(id) == content
    }
  }
}
