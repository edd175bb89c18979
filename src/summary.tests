import ./samples { amal, badr, journal_of, link_entry, retraction_entry }

fn journal_with(ids: [EntryId]) -> Journal { journal_of(ids.map(id => link_entry(id, "a", "b"))) }

test "only the entries beyond a gap are listed one by one" {
  expect Summary.of(journal_with([amal(2), badr(2), amal(4), amal(1)])) == Summary {
    unbroken: Map.of_pairs([("amal", 2), ("badr", 0)]),
    beyond_gaps: Set.of([amal(4), badr(2)]),
  }
}

test "a peer is sent just what it lacks, with retractions first" {
  summary = Summary.of(journal_with([amal(1), amal(3)]))
  var fuller = journal_with([amal(1), amal(2), amal(3), badr(1)])
  fuller.add(retraction_entry(badr(2), amal(2)))
  expect summary.needs_from(fuller).map(entry => entry.id) == [badr(2), amal(2), badr(1)]
}

test "a blank doesn't hold up a retraction" {
  fuller = journal_of([Entry { id: amal(1), content: :blank }, retraction_entry(amal(2), badr(1))])
  expect Summary.of(Journal.new()).needs_from(fuller).map(entry => entry.id) == [amal(2), amal(1)]
}
