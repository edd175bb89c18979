// The rules that each laptop follows. They know nothing of the network: a laptop is told what has
// happened, and returns the messages to send.
//
// During a contact, each laptop sends a summary of its journal whenever the radio is quiet. Its
// peer answers with the entries that are missing, one to a message, or says that it's up to date.
// Every message makes sense alone, so any of them can be lost, repeated or late.
import ./journal { Content, Entry, EntryId, Journal, Measurement }
import ./summary { Summary }

// How many summaries in a row can go unanswered before a laptop takes its peer to be gone.
pub const max_tries = 5

pub type Message = summary(Summary) | entry(Entry) | up_to_date

pub data UnknownLink {}

pub type Laptop {
  // These are on its disk. It only shows and passes on what's in its journal, so a crash can't undo
  // anything that a person or a peer has seen.
  pub readonly name: Text,
  pub readonly journal: Journal,
  pub readonly authored: Size = 0,  // How many ids it has given out.

  // These are in memory, and a crash clears them.
  pub readonly unsaved: List<Entry> = [],
  tries_left: Size = 0,
}
  // Nothing that it has saved is ever changed or lost, even in a crash.
  claim every method { @name == old @name and @journal.includes(old @journal) }

  // The ids that it has yet to give out are free.
  claim every id, _ in @journal.entries { id.author != @name or id.number <= @authored }
  claim every entry in @unsaved { entry.id.author != @name }

// Whether it has the entry, on its disk or in memory.
pub spec fn Laptop.holds(self, entry: Entry) -> Bool {
  @journal.entries.get(entry.id) == entry.content or @unsaved.has(entry)
}

// Whether it has saved all that `earlier` had received, as it was sent, and nothing else. If two
// entries had one id, just one of them is saved.
pub spec fn Laptop.has_saved(self, earlier: Laptop) -> Bool {
  @unsaved.is_empty()
    and (every entry in earlier.unsaved { @journal.entries.has(entry.id) })
    and every id, content in @journal.entries { earlier.holds(Entry { id, content }) }
}

// Whether its journal has gained nothing since `earlier` but the entry with this id.
spec fn Laptop.has_only_added(self, earlier: Laptop, added: EntryId) -> Bool {
  @unsaved == earlier.unsaved
    and every id, _ in @journal.entries { id == added or earlier.journal.entries.has(id) }
}

// Whether this is what it saved under the latest id that it gave out.
pub spec fn Laptop.last_wrote(self, content: Content) -> Bool {
  @authored > 0 and @journal.entries.get(EntryId { author: @name, number: @authored }) == content
}

pub fn Laptop.new(name: Str) -> Laptop { Laptop { name, journal: Journal.new() } }

pub fn Laptop.record(edit self, measurement: Measurement) -> EntryId {
  // The link is saved under an id that this laptop hasn't used, and that no other name can use.
  claim result.author == @name and not (old @journal).entries.has(result)
  claim result.number == @authored
  claim @journal.entries.get(result) == :link(measurement) and @has_only_added(old self, result)

  @append(:link(measurement))
}

// A laptop can retract any link that it has, whoever recorded it. Whether it has one can depend on
// which messages were lost, so a refusal takes an id too, and later links get the same ids either
// way.
pub fn Laptop.retract(edit self, link: EntryId) -> EntryId {
  claim succeeds == ((old @journal).entries.get(link) is some(:link(_)))
  claim if succeeds {
    result.author == @name and result.number == @authored and not (old @journal).entries.has(result)
  }

  claim if succeeds {
    @journal.entries.get(result) == :retraction(link) and @has_only_added(old self, result)
  }

  claim if fails {
    @last_wrote(:blank) and @has_only_added(old self, EntryId { author: @name, number: @authored })
  }

  if @journal.entries.get(link) is not some(:link(_)) {
    _ = @append(:blank)
    fail UnknownLink {}
  }

  @append(:retraction(link))
}

fn Laptop.append(edit self, content: Content) -> EntryId {
  @authored += 1
  id = EntryId { author: @name, number: @authored }
  @journal.add(Entry { id, content })
  id
}

pub spec fn Laptop.is_asking(self) -> Bool { @tries_left > 0 }

pub fn Laptop.begin_contact(edit self) {
  claim @is_asking() and identical(@journal, old @journal) and @unsaved == old @unsaved

  @tries_left = max_tries
}

// While the radio is quiet, it saves what has come, and asks for more unless it has finished.
pub fn Laptop.on_quiet(edit self) -> Message? {
  claim @has_saved(old self)

  // It asks for exactly what it lacks.
  claim (result is not none) == (old self).is_asking()
  claim if result is some(message) {
    message is :summary(own) and every id: EntryId { own.covers(id) == @journal.entries.has(id) }
  }

  @save()
  if @tries_left == 0 { return none }
  @tries_left -= 1
  :summary(Summary.of(@journal))
}

// Returns the replies.
pub fn Laptop.receive(edit self, message: Message) -> List<Message> {
  // It keeps each entry that another laptop recorded, just as it was sent, until the next save.
  claim identical(@journal, old @journal)
  claim @unsaved
    == if message is :entry(entry) and entry.id.author != @name {
      old @unsaved + [entry]
    } else {
      old @unsaved
    }

  // It only sends entries that it has saved, and it answers a summary with all that are missing.
  claim every reply in result {
    reply is :up_to_date
      or (reply is :entry(entry) and @journal.entries.get(entry.id) == entry.content)
  }

  claim if message is :summary(theirs) {
    every id, content in @journal.entries {
      theirs.covers(id) or result.has(:entry(Entry { id, content }))
    }
  }

  match message {
    :summary(theirs) => {
      missing = theirs.needs_from(@journal)
      return if missing.is_empty() {
        [:up_to_date]
      } else {
        missing.map(entry => Message.entry(entry))
      }
    }
    :entry(entry) => {
      // It saved its own entries before anyone else saw them.
      if entry.id.author != @name { @unsaved.push(entry) }
      @tries_left = max_tries
    }
    :up_to_date => @tries_left = 0
  }

  []
}

pub fn Laptop.end_contact(edit self) {
  claim @has_saved(old self)

  @save()
  @tries_left = 0
}

// It starts again from what's on its disk.
pub fn Laptop.crash(edit self) {
  claim identical(@journal, old @journal) and @unsaved.is_empty()

  @unsaved.clear()
  @tries_left = 0
}

fn Laptop.save(edit self) {
  claim @has_saved(old self) and @tries_left == old @tries_left

  for entry in @unsaved { @journal.add(entry) }
  @unsaved.clear()
}

// An entry that a laptop receives and then saves is in its journal with the content that was sent,
// unless it already held another with that id.
pub proof fn saved_as_sent(earlier: Laptop, later: Laptop, sent: Entry) {
  require earlier.unsaved.has(sent) and later.has_saved(earlier)
  require every other: Entry {
    if earlier.holds(other) and other.id == sent.id { other == sent }
  }

  claim later.journal.entries.get(sent.id) == sent.content
}
