// Shows a layout as text. It's printed as it's made, since a large survey can have many long loops.
import unicode
import ./geometry { Distance, Miss, Pose }
import ./journal { Scan }
import ./layout { Conflict, Layout }

// `owners` are the laptops that have this layout.
pub fn print_layout(owners: [Text], layout: Layout, tolerance: Distance, print: fn(Str)) {
  groups = layout.groups()
  scan_count = layout.placements.size.with_noun("scan", "scans")
  group_count = groups.size.with_noun("group", "unconnected groups")
  loop_count = layout.conflicts.size.with_noun("loop", "loops")
  print("== {owners.join(", ")}: {scan_count} in {group_count}, {loop_count} over {tolerance} mm")
  for origin, scans in groups {
    print("frame of {origin}")
    for line in position_table(layout, scans).lines() { print("  {line}") }
  }

  for conflict in layout.conflicts {
    print("loop closed by {conflict.link.id} misses by {describe_miss(conflict.miss)}")
    print("  {describe_loop(layout, conflict)}")
  }
}

fn position_table(layout: Layout, scans: [Scan]) -> Text {
  var rows: List<List<Text>> = [["scan", "x", "y", "z", "turns", "placed from"]]
  for scan in scans {
    placement = layout.placements[scan]
    Pose { x, y, z, turns } = placement.pose
    source = if placement.via is some(link) { "{link.other_end(scan)} ({link.id})" } else { "-" }
    rows.push([scan, "{x}", "{y}", "{z}", "{turns}", source])
  }

  unicode.format_table(rows, [:left, :right, :right, :right, :right])
}

fn describe_miss(miss: Miss) -> Text {
  if miss.turns == 0 { return "{miss.distance} mm" }
  "{miss.distance} mm and {miss.turns.with_noun("quarter turn", "quarter turns")}"
}

fn describe_loop(layout: Layout, conflict: Conflict) -> Text {
  var scan = copy conflict.link.from, text = copy scan
  for link in layout.loop_closed_by(conflict.link) {
    scan = link.other_end(scan)
    text.add(" ({link.id}) {scan}")
  }

  text
}
