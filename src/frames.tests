import ./geometry { Offset }
import ./journal { Entry }
import ./samples { amal, badr, journal_of, link_entry, retraction_entry }

fn placed_by(entries: [Entry]) -> Placements {
  merged = journal_of(entries)
  place(merged.scans(), merged.standing_links())
}

test "links are followed in either direction, from the first scan by name" {
  placed = placed_by([
    link_entry(amal(1), "c", "b", Offset { x: 200, z: 50, turns: 2 }),
    link_entry(amal(2), "a", "b", Offset { x: 1000, turns: 1 }),
  ])
  expect placed["a"] == Placement { origin: "a" }
  expect placed["b"].pose == Pose { x: 1000, turns: 1 }
  expect placed["c"].pose == Pose { x: 1000, y: 200, z: -50, turns: 3 }
}

test "a link joins two frames, and retracting it parts them" {
  apart: List<Entry> = [
    link_entry(amal(1), "a", "b", Offset { x: 1 }),
    link_entry(badr(1), "c", "d", Offset { x: 2 }),
  ]
  joined = apart + [link_entry(amal(2), "b", "c", Offset { y: 4, turns: 1 })]
  expect placed_by(apart)["d"].origin == "c"
  expect placed_by(joined)["d"].origin == "a"
  expect placed_by(joined)["d"].pose == Pose { x: 1, y: 6, turns: 1 }
  expect placed_by(joined + [retraction_entry(badr(2), amal(2))]) == placed_by(apart)
}

test "the shortest chain is trusted, and another takes over if it's retracted" {
  triangle: List<Entry> = [
    link_entry(amal(1), "a", "b"),
    link_entry(amal(2), "b", "c"),
    link_entry(badr(1), "c", "a"),
  ]
  expect placed_by(triangle)["c"].via?.id == badr(1)
  expect placed_by(triangle + [retraction_entry(badr(2), badr(1))])["c"].via?.id == amal(2)
}

test "of two equally short chains, the one with the first id is trusted" {
  placed = placed_by([link_entry(badr(1), "a", "b"), link_entry(amal(7), "b", "a")])
  expect placed["b"].via?.id == amal(7)
}

test "equally short chains are compared from the origin, and not by their last links or scans" {
  placed = placed_by([
    link_entry(amal(1), "a", "c"),
    link_entry(amal(2), "a", "b"),
    link_entry(amal(3), "b", "d"),
    link_entry(amal(4), "c", "d"),
  ])
  expect placed["d"].via?.id == amal(4)
}

test "an empty journal has no frames" { expect placed_by([]).is_empty() }
