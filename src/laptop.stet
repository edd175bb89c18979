// The rules that each laptop follows. They know nothing of the network: a laptop is told what has
// happened, and returns the messages to send.
//
// During a contact, each laptop sends a summary of its journal whenever the radio is quiet. Its
// peer answers with the entries that are missing, one to a message, or says that it's up to date.
// Every message makes sense alone, so any of them can be lost, repeated or late.
import ./journal { Content, Entry, EntryId, Journal, Measurement }
import ./summary { Summary }

// How many summaries in a row can go unanswered before a laptop takes its peer to be gone.
pub const max_tries = 5

pub type Message = summary(Summary) | entry(Entry) | up_to_date

pub data UnknownLink {}

pub type Laptop {
  // These are on its disk. It only shows and passes on what's in its journal, so a crash can't undo
  // anything that a person or a peer has seen.
  pub readonly name: Text,
  pub readonly journal: Journal,
  authored: Size = 0,

  // These are in memory, and a crash clears them.
  pub readonly unsaved: List<Entry> = [],
  tries_left: Size = 0,
}
  // Nothing that it has saved is ever changed or lost, even in a crash.
  claim every method { @name == old @name and @journal.includes(old @journal) }

  // The ids that it has yet to give out are free.
  claim every id, _ in @journal.entries { id.author != @name or id.number <= @authored }
  claim every entry in @unsaved { entry.id.author != @name }

pub fn Laptop.new(name: Str) -> Laptop { Laptop { name, journal: Journal.new() } }

pub fn Laptop.record(edit self, measurement: Measurement) -> EntryId {
  // The link is saved under an id that this laptop hasn't used, and that no other name can use.
  claim result.author == @name and not (old @journal).entries.has(result)
  claim @journal.entries.get(result) == :link(measurement)

  @append(:link(measurement))
}

// A laptop can retract any link that it has, whoever recorded it.
pub fn Laptop.retract(edit self, link: EntryId) -> EntryId {
  claim succeeds == ((old @journal).entries.get(link) is some(:link(_)))
  claim if succeeds {
    result.author == @name and not (old @journal).entries.has(result)
  }

  claim if succeeds { @journal.entries.get(result) == :retraction(link) }
  claim if fails { identical(self, old self) }

  if @journal.entries.get(link) is not some(:link(_)) { fail UnknownLink {} }
  @append(:retraction(link))
}

fn Laptop.append(edit self, content: Content) -> EntryId {
  @authored += 1
  id = EntryId { author: @name, number: @authored }
  @journal.add(Entry { id, content })
  id
}

pub fn Laptop.begin_contact(edit self) { @tries_left = max_tries }

// While the radio is quiet, it saves what has come, and asks for more unless it has finished.
pub fn Laptop.on_quiet(edit self) -> Message? {
  @save()
  if @tries_left == 0 { return none }
  @tries_left -= 1
  :summary(Summary.of(@journal))
}

// Returns the replies.
pub fn Laptop.receive(edit self, message: Message) -> List<Message> {
  // It only sends entries that it has saved, and it answers a summary with all that are missing.
  claim every reply in result {
    if reply is :entry(entry) { @journal.entries.get(entry.id) == entry.content }
  }

  claim if message is :summary(theirs) {
    every id, content in @journal.entries {
      theirs.covers(id) or result.has(:entry(Entry { id, content }))
    }
  }

  match message {
    :summary(theirs) => {
      missing = theirs.needs_from(@journal)
      return if missing.is_empty() {
        [:up_to_date]
      } else {
        missing.map(entry => Message.entry(entry))
      }
    }
    :entry(entry) => {
      // It saved its own entries before anyone else saw them.
      if entry.id.author != @name { @unsaved.push(entry) }
      @tries_left = max_tries
    }
    :up_to_date => @tries_left = 0
  }

  []
}

pub fn Laptop.end_contact(edit self) {
  // Everything that it received is now saved.
  claim every entry in old @unsaved { @journal.entries.has(entry.id) }

  @save()
  @tries_left = 0
}

// It starts again from what's on its disk.
pub fn Laptop.crash(edit self) {
  @unsaved.clear()
  @tries_left = 0
}

fn Laptop.save(edit self) {
  for entry in @unsaved { @journal.add(entry) }
  @unsaved.clear()
}
