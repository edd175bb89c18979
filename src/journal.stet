// The links and retractions that a laptop holds. A journal only grows, so two are merged by copying
// entries, in any order and any number of times.
import ./geometry { Offset }

pub type Scan = Text
pub type EntryNumber = Int where it >= 1

// Each laptop numbers its own entries, so it can choose an id without asking the others.
pub data EntryId { author: Text, number: EntryNumber }

pub EntryId is Ordered

pub EntryId is Shown {
  fn text(self) -> Text { "{@author}:{@number}" }
}

pub data Measurement { from: Scan, to: Scan, offset: Offset }

// A blank only takes up its id. A gap would do that too, but would lengthen every later summary.
pub type Content = link(Measurement) | retraction(EntryId) | blank

pub data Entry { id: EntryId, content: Content }

// A measurement together with the id of the entry that holds it.
pub data Link { id: EntryId, from: Scan, to: Scan, offset: Offset }

pub spec fn Link.touches(self, scan: Scan) -> Bool { @from == scan or @to == scan }

pub fn Link.other_end(self, scan: Scan) -> Scan {
  claim if @touches(scan) {
    (scan == @from and result == @to) or (scan == @to and result == @from)
  }

  if scan == @from { @to } else { @from }
}

pub type Journal { pub readonly entries: Map<EntryId, Content> }
  // No entry is ever changed or removed.
  claim every method { @includes(old self) }

pub spec fn Journal.includes(self, other: Journal) -> Bool {
  every id, content in other.entries { @entries.get(id) == content }
}

// A link stands if it's in the journal, and no retraction of it is.
pub spec fn Journal.is_standing(self, link: Link) -> Bool {
  @entries.get(link.id) == :link(Measurement { from: link.from, to: link.to, offset: link.offset })
    and every _, content in @entries { content != :retraction(link.id) }
}

pub spec fn Journal.mentions(self, scan: Scan) -> Bool {
  any _, content in @entries {
    content is :link(link) and (link.from == scan or link.to == scan)
  }
}

// Once a journal has a retraction, nothing that's added later brings that link back.
pub proof fn retraction_is_final(
  earlier: Journal,
  later: Journal,
  retraction: EntryId,
  link: Link,
) {
  require earlier.entries.get(retraction) == :retraction(link.id) and later.includes(earlier)
  claim not later.is_standing(link)
}

pub fn Journal.new() -> Journal { Journal { entries: Map() } }

// Adds an entry, unless the journal already has one with its id.
pub fn Journal.add(edit self, entry: Entry) {
  claim @entries.get(entry.id) == ((old @entries).get(entry.id) else entry.content)
  claim every id: EntryId { id == entry.id or @entries.get(id) == (old @entries).get(id) }

  if not @entries.has(entry.id) { @entries[entry.id] = entry.content }
}

// How many of the other's entries this journal doesn't have.
pub spec fn Journal.count_lacking(self, other: Journal) -> Int {
  claim (result == 0) == every id, _ in other.entries { @entries.has(id) }

  other.entries.keys().count(id => not @entries.has(id))
}

// How many ids are in both journals.
pub fn Journal.count_shared(self, other: Journal) -> Size {
  // So one pass gives what each of them lacks.
  claim @count_lacking(other) == other.entries.size - result
  claim other.count_lacking(self) == @entries.size - result

  spec ours = @entries.keys().filter(id => other.entries.has(id))
  spec theirs = other.entries.keys().filter(id => @entries.has(id))
  proof pigeonhole(ours, id => id, theirs)
  proof pigeonhole(theirs, id => id, ours)
  @entries.count((id, _) => other.entries.has(id))
}

// The links that haven't been retracted, in order of their ids.
pub fn Journal.standing_links(self) -> List<Link> {
  claim every link: Link { result.has(link) == @is_standing(link) }
  claim result.strictly_sorted((a, b) => a.id < b.id)

  retracted = @retracted()
  var links = List<Link>()
  for id, content in @entries {
    invariant every link: Link {
      links.has(link) == (@is_standing(link) and not _rest.has(link.id))
    }

    invariant every j in 0..links.size {
      every i in 0..j { links[i].id != links[j].id }
    }

    if content is :link(Measurement { from, to, offset }) and not retracted.has(id) {
      links.push(Link { id, from, to, offset })
    }
  }

  links.sorted_by(link => link.id)
}

// This can include links that haven't arrived yet.
pub fn Journal.retracted(self) -> Set<EntryId> {
  claim every id: EntryId {
    result.has(id) == any _, content in @entries { content == :retraction(id) }
  }

  var retracted = Set<EntryId>()
  for _, content in @entries {
    if content is :retraction(id) { retracted.add(id) }
  }

  retracted
}

// Every scan that a link names, in order. Retracting a link doesn't retract its scans.
pub fn Journal.scans(self) -> List<Scan> {
  claim every scan: Scan { result.has(scan) == @mentions(scan) }
  claim result.strictly_sorted((a, b) => a < b)

  var scans = Set<Scan>()
  for _, content in @entries {
    invariant every scan in scans { @mentions(scan) }
    invariant every id, seen in @entries {
      if not _rest.has(id) and seen is :link(link) { scans.has(link.from) and scans.has(link.to) }
    }

    if content is :link(link) {
      scans.add(link.from)
      scans.add(link.to)
    }
  }

  scans.keys().sorted()
}
