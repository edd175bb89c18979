import ./samples { amal, layout_of, link_entry, retraction_entry }

test "a scan in another frame isn't near, even at the same coordinates" {
  offset = Offset { x: 5 }
  layout =
    layout_of([link_entry(amal(1), "a", "b", offset), link_entry(amal(2), "c", "d", offset)], 10)
  radius = each(5, 2_147_483_647)
  expect neighbors_of(layout, "a", radius) == [Neighbor { scan: "b", distance: 5, offset }]
  expect neighbors_of(layout, "c", radius) == [Neighbor { scan: "d", distance: 5, offset }]
}

test "a scan whose links are all retracted is still known, and has no neighbors" {
  layout = layout_of([link_entry(amal(1), "a", "b"), retraction_entry(amal(2), amal(1))], 10)
  expect neighbors_of(layout, each("a", "b"), 1000) == []
  expect neighbors_of(layout, "c", 1000) is none
}

test "the longest link is out of reach from both ends, since no link could say its reverse" {
  layout = layout_of([link_entry(amal(1), "a", "b", Offset { x: -2_147_483_648 })], 10)
  expect neighbors_of(layout, each("a", "b"), 2_147_483_647) == []
}

test "scans far from their origin can be near each other" {
  far = Offset { x: 2_147_483_647, y: -2_147_483_648, z: 2_147_483_647 }
  offset = Offset { x: 3, z: -4, turns: 1 }
  layout = layout_of(
    [
      link_entry(amal(1), "a", "b", far),
      link_entry(amal(2), "b", "c", Offset { ..far, turns: each(0, 1, 2, 3) }),
      link_entry(amal(3), "c", "d", offset),
    ],
    10,
  )
  expect neighbors_of(layout, "c", 2_147_483_647) == [Neighbor { scan: "d", distance: 5, offset }]
}
