import ./samples { amal, badr, journal_of, link_entry, retraction_entry }

fn standing_ids(entries: [Entry]) -> List<Text> {
  journal_of(entries).standing_links().map(link => "{link.id}")
}

test "links are listed once each, by author and then by number" {
  entries = [badr(1), amal(10), amal(2), badr(1)].map(id => link_entry(id, "a", "b"))
  expect standing_ids(entries) == ["amal:2", "amal:10", "badr:1"]
}

test "a retraction holds whether it arrives before or after its link" {
  link = link_entry(amal(1), "a", "b")
  retraction = retraction_entry(badr(1), amal(1))
  expect standing_ids([link, retraction]).is_empty()
  expect standing_ids([retraction, link]).is_empty()
  expect standing_ids([link, retraction, link]).is_empty()
}

test "a retracted measurement can be recorded again" {
  entries = [
    link_entry(amal(1), "a", "b"),
    retraction_entry(amal(2), amal(1)),
    link_entry(amal(3), "a", "b"),
  ]
  expect standing_ids(entries) == ["amal:3"]
}

test "the scans of a retracted link are still listed" {
  entries = [
    link_entry(amal(1), "c", "b"),
    link_entry(amal(2), "b", "a"),
    retraction_entry(amal(3), amal(1)),
  ]
  expect journal_of(entries).scans() == ["a", "b", "c"]
}
