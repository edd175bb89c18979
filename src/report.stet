// Shows layouts, audits, a scan's neighbors, contacts and refusals as text. It's printed as it's
// made, since a large survey can have many long loops.
import unicode
import ./audit { Audit, Unchecked }
import ./direction { marked }
import ./geometry { Distance, Miss, Offset, Pose, Radius }
import ./journal { EntryId, Link, Scan }
import ./laptop { Message }
import ./layout { Conflict, Layout }
import ./meeting { Outcome }
import ./nearby { Neighbor, neighbors_of }
import ./radio { Contact, Tally, Transmission }
import ./worklist { Task }

// `owners` are the laptops that have this layout.
pub fn print_layout(owners: [Text], layout: Layout, tolerance: Distance, print: fn(Str)) {
  // Every scan is printed under its own frame, and under no other.
  claim every scan, placement in layout.placements { was_printed(scan, placement.origin) }

  claim before print_frame(shown, origin, scans, _) {
    identical(shown, layout)
      and every scan in scans { layout.placements.get(scan)?.origin == origin }
  }

  // Every conflict is printed, and no other loop.
  claim every conflict in layout.conflicts { print_loop(conflict: conflict) returned _ }
  claim before print_loop(shown, conflict, _) {
    identical(shown, layout) and layout.conflicts.has(conflict)
  }

  groups = layout.groups()
  scan_count = layout.placements.size.with_noun("scan", "scans")
  group_count = groups.size.with_noun("group", "unconnected groups")
  loop_count = layout.conflicts.size.with_noun("loop", "loops")
  print("== {owners.join(", ")}: {scan_count} in {group_count}, {loop_count} over {tolerance} mm")
  for origin, scans in groups {
    invariant every scan, placement in layout.placements {
      _rest.has(placement.origin) or was_printed(scan, placement.origin)
    }

    print_frame(layout, origin, scans, print)
  }

  for conflict in layout.conflicts { print_loop(layout, conflict, print) }
}

pub spec fn was_shown(name: Text) -> Bool {
  any print_layout(owners, _, _, _) returned _ { owners.has(name) }
}

spec fn was_printed(scan: Scan, frame: Scan) -> Bool {
  any print_frame(_, origin, scans, _) returned _ { origin == frame and scans.has(scan) }
}

fn print_frame(layout: Layout, origin: Scan, scans: [Scan], print: fn(Str)) {
  print("frame of {origin}")
  rows = position_rows(layout, scans)
  text = unicode.format_table(rows, [:left, :right, :right, :right, :right])
  for at, line in text.lines() {
    // The marks go in last, since format_table would drop them.
    name = rows[at][0]
    print("  {marked(name)}{line[name.size..]}")
  }
}

fn print_loop(layout: Layout, conflict: Conflict, print: fn(Str)) {
  print("loop closed by {conflict.link.id} misses by {describe_miss(conflict.miss)}")
  print("  {describe_loop(layout, conflict)}")
}

// The row starts with the scan's name, and then its x, y, z and turns.
spec fn shows_position(row: [Text], scan: Scan, pose: Pose) -> Bool {
  row.size == 6
    and row[0] == scan
    and row[1].bytes == signed_decimal(pose.x)
    and row[2].bytes == signed_decimal(pose.y)
    and row[3].bytes == signed_decimal(pose.z)
    and row[4].bytes == signed_decimal(pose.turns)
}

// The first row has the columns' headings.
fn position_rows(layout: Layout, scans: [Scan]) -> List<List<Text>> {
  claim result.size == scans.size + 1
  claim every at, scan in scans {
    layout.placements.get(scan) is some(placement)
      and shows_position(result[at + 1], scan, placement.pose)
  }

  var rows: List<List<Text>> = [["scan", "x", "y", "z", "turns", "placed from"]]
  for scan in scans {
    placement = layout.placements[scan]
    Pose { x, y, z, turns } = placement.pose
    source = if placement.via is some(link) { "{link.other_end(scan)} ({link.id})" } else { "-" }
    rows.push([scan, "{x}", "{y}", "{z}", "{turns}", source])
  }

  rows
}

fn describe_miss(miss: Miss) -> Text {
  if miss.turns == 0 { return "{miss.distance} mm" }
  "{miss.distance} mm and {miss.turns.with_noun("quarter turn", "quarter turns")}"
}

fn describe_loop(layout: Layout, conflict: Conflict) -> Text {
  var scan = copy conflict.link.from, text = copy scan
  for link in layout.loop_closed_by(conflict.link) {
    scan = link.other_end(scan)
    text.add(" ({link.id}) {scan}")
  }

  text
}

pub fn print_audit(owners: [Text], layout: Layout, print: fn(Str)) {
  // Every task and unchecked link is printed, and no other.
  claim every task in Audit.of(layout).tasks { print_task(task: task) returned _ }
  claim before print_task(shown, task, _) {
    identical(shown, layout) and Audit.of(layout).tasks.has(task)
  }

  claim every listed in Audit.of(layout).unchecked { print_unchecked(listed: listed) returned _ }
  claim before print_unchecked(listed, _) { Audit.of(layout).unchecked.has(listed) }

  Audit { cleared, in_doubt, tasks, unchecked } = Audit.of(layout)
  counts = [
    layout.links.size.with_noun("link", "links"),
    "{cleared.with_commas()} cleared",
    "{in_doubt.with_commas()} in doubt",
    "{unchecked.size.with_commas()} unchecked",
  ]
  print("== audit of {owners.join(", ")}: {counts.join(", ")}")
  for task in tasks { print_task(layout, task, print) }
  for listed in unchecked { print_unchecked(listed, print) }
}

pub spec fn was_audited(name: Text) -> Bool {
  any print_audit(owners, _, _) returned _ { owners.has(name) }
}

fn print_task(layout: Layout, task: Task, print: fn(Str)) {
  closing = task.loops.map(at => "{layout.conflicts[at].link.id}")
  print(
    "measure again, for {closing.size.with_noun("loop", "loops")} closed by {closing.join(", ")}"
  )
  for link in task.links { print("  {describe_link(link)}") }
}

fn print_unchecked(listed: Unchecked, print: fn(Str)) {
  print("unchecked {describe_link(listed.link)}, holds {listed.holds.with_noun("scan", "scans")}")
}

fn describe_link(link: Link) -> Text { "{link.id}, from {link.from} to {link.to}" }

pub fn print_nearby(owner: Str, layout: Layout, center: Scan, radius: Radius, print: fn(Str)) {
  // Every neighbor is printed once, in order, and no other.
  claim print_neighbor.calls.size == (neighbors_of(layout, center, radius)?.size else 0)
  claim before print_neighbor(neighbor, _) {
    neighbors_of(layout, center, radius) is some(found)
      and found.get(print_neighbor.calls.size) == neighbor
  }

  neighbors = neighbors_of(layout, center, radius)
    else return print("{owner} can't look near {center}: it has no such scan")
  count = neighbors.size.with_noun("scan", "scans")
  print("== near {center}, for {owner}: {count} within {radius} mm")
  for neighbor in neighbors { print_neighbor(neighbor, print) }
}

fn print_neighbor(neighbor: Neighbor, print: fn(Str)) {
  Offset { x, y, z, turns } = neighbor.offset
  print("  {neighbor.scan}, {neighbor.distance} mm away, at {x} {y} {z} {turns}")
}

pub fn print_meeting(contact: Contact, outcome: Outcome, print: fn(Str)) {
  var counts = outcome.gains.map(gain => {
    verb = if contact.crashing.has(gain.laptop) { "crashes and keeps" } else { "gains" }
    "{gain.laptop} {verb} {gain.count}"
  })

  for lack in outcome.shortfalls { counts.push("{lack.laptop} still lacks {lack.count}") }
  Tally { sent, lost } = outcome.tally
  print("{contact.first} meets {contact.second}: {sent} sent, {lost} lost, {counts.join(", ")}")
}

pub fn print_transmission(transmission: Transmission, print: fn(Str)) {
  Transmission { number, sender, message, fate } = transmission
  print("  {number}. {sender} sends {describe_message(message)}: {fate.name}")
}

fn describe_message(message: Message) -> Text {
  match message {
    :summary(_) => "its summary"
    :up_to_date => "\"up to date\""
    :entry(entry) => match entry.content {
      :link(_) => "link {entry.id}"
      :retraction(link) => "retraction of {link}"
      :blank => "blank {entry.id}"
    }
  }
}

pub fn print_never_retracted(name: Text, link: EntryId, print: fn(Str)) {
  print("== {name} never retracted {link}: it had no such link when it tried")
}

pub spec fn was_reported(name: Text, link: EntryId) -> Bool {
  print_never_retracted(name: name, link: link) returned _
}
