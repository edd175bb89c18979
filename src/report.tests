import ./geometry { Offset }
import ./journal { Entry }
import ./samples { amal, badr, journal_of, link_entry, retraction_entry }

fn shown(entries: [Entry]) -> Text {
  var lines = List<Text>()
  print_layout(["amal"], Layout.of(journal_of(entries), 10), 10, line => lines.push(line))
  lines.join("\n")
}

test "shows each frame, and each loop without the links that only lead to it" {
  text = shown([
    link_entry(amal(1), "a", "b", Offset { x: 4000, z: -500, turns: 1 }),
    link_entry(amal(2), "b", "c", Offset { x: 1000 }),
    link_entry(amal(3), "b", "d", Offset { y: 1000 }),
    link_entry(badr(1), "c", "d", Offset { x: -1030, y: 1040 }),
    link_entry(badr(2), "d", "e"),
    retraction_entry(badr(3), badr(2)),
  ])
  expect text == """
    == amal: 5 scans in 2 unconnected groups, 1 loop over 10 mm
    frame of a
      scan     x     y     z  turns  placed from
      a        0     0     0      0  -
      b     4000     0  -500      1  a (amal:1)
      c     4000  1000  -500      1  b (amal:2)
      d     3000     0  -500      1  b (amal:3)
    frame of e
      scan  x  y  z  turns  placed from
      e     0  0  0      0  -
    loop closed by badr:1 misses by 50 mm
      c (badr:1) d (amal:3) b (amal:2) c
    """
}

test "says when a loop ends up facing the wrong way" {
  text = shown([link_entry(amal(1), "a", "b"), link_entry(amal(2), "a", "b", Offset { turns: 3 })])
  expect text.ends_with("misses by 0 mm and 1 quarter turn\n  a (amal:2) b (amal:1) a")
}

test "shows an empty journal" {
  expect shown([]) == "== amal: 0 scans in 0 unconnected groups, 0 loops over 10 mm"
}
