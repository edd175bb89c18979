// Builds entries, journals and layouts for the other tests, and has the types that they all draw.
import ./geometry { Distance, Offset }
import ./journal { Entry, EntryId, EntryNumber, Journal, Measurement }
import ./layout { Layout }

pub fn amal(number: EntryNumber) -> EntryId { EntryId { author: "amal", number } }
pub fn badr(number: EntryNumber) -> EntryId { EntryId { author: "badr", number } }
pub fn carla(number: EntryNumber) -> EntryId { EntryId { author: "carla", number } }

pub fn along(x: i32) -> Measurement { Measurement { from: "a", to: "b", offset: Offset { x } } }

pub fn link_entry(id: EntryId, from: Str, to: Str, offset: Offset = Offset {}) -> Entry {
  Entry { id, content: :link(Measurement { from, to, offset }) }
}

pub fn retraction_entry(id: EntryId, link: EntryId) -> Entry {
  Entry { id, content: :retraction(link) }
}

pub fn journal_of(entries: [Entry]) -> Journal {
  var merged = Journal.new()
  for entry in entries { merged.add(entry) }
  merged
}

pub fn layout_of(entries: [Entry], tolerance: Distance) -> Layout {
  Layout.of(journal_of(entries), tolerance)
}

// Any `choice` picks one of the remaining links, if there are any.
pub fn pick_link(held: Journal, choice: u8) -> EntryId? {
  links = held.standing_links()
  if links.is_empty() { none } else { links[Int(choice) % links.size].id }
}

pub type Team = amal | badr | carla

// How many messages a brief contact has time for.
pub type ContactLength = Int where 0 <= it <= 12

// Generated surveys have few scans and small offsets, so that loops and near misses are common.
pub type Room = a | b | c | d | e | f
pub type Nudge = i32 where -3 <= it <= 3

pub type Move =
  | measure(from: Room, to: Room, Offset)
  | measure_nearby(from: Room, to: Room, x: Nudge, y: Nudge)
  | retract(target: u8)

// Two laptops take turns. A retraction can name any entry, even a later one.
pub fn entries_of(moves: [Move]) -> List<Entry> {
  List.filled_by(moves.size, at => match moves[at] {
    :measure(from, to, offset) => link_entry(id_at(at), from.name, to.name, offset)
    :measure_nearby(from, to, x, y) => link_entry(id_at(at), from.name, to.name, Offset { x, y })
    :retract(target) => retraction_entry(id_at(at), id_at(Int(target) % moves.size))
  })
}

fn id_at(at: Int) -> EntryId {
  if at % 2 == 0 { badr(at / 2 + 1) } else { amal(at / 2 + 1) }
}
