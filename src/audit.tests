import random
import ./geometry { Offset, Pose }
import ./journal { Content, Entry, EntryId }
import ./samples {
  Move, amal, badr, carla, entries_of, journal_of, layout_of, link_entry, retraction_entry,
}

fn audit_of(entries: [Entry], tolerance: Int) -> Audit { Audit.of(layout_of(entries, tolerance)) }

// Perfect links among up to 16 scans. These surveys have longer loops than a list of Moves gives.
fn perfect_survey(edit rng: random.Rng) -> List<Entry> {
  poses = List.filled_by(rng.between(2, 16), _ => {
    Pose { x: rng.below(9000), y: rng.below(9000), z: rng.below(900), turns: rng.below(4) }
  })

  List.filled_by(rng.between(1, 2 * poses.size), at => {
    from = rng.below(poses.size)
    to = (from + rng.between(1, poses.size - 1)) % poses.size
    id = if rng.chance(0.5) { amal(at + 1) } else { badr(at + 1) }
    link_entry(id, "s{from}", "s{to}", poses[from].offset_to(poses[to]))
  })
}

// The error is sometimes within a tolerance of 10 mm, and sometimes a turn.
fn spoil(edit entry: Entry, edit rng: random.Rng) {
  if edit entry.content is :link(link) {
    link.offset.x += i32(rng.between(-15, 15))
    link.offset.z += i32(rng.between(-15, 15))
    if rng.chance(0.3) { link.offset.turns = rng.below(4) }
  }
}

fn flawed_survey(seed: Int) -> List<Entry> {
  var rng = random.new(seed), entries = perfect_survey(edit rng)
  for edit entry in entries {
    if rng.chance(0.25) { spoil(edit entry, edit rng) }
  }

  entries
}

// This finds the unchecked links by retracting each link in turn, and never looks at a loop.
fn splitting_links(entries: [Entry]) -> List<Unchecked> {
  journal_of(entries)
    .standing_links()
    .filter_map(link => {
      placed = layout_of(entries + [retraction_entry(carla(1), link.id)], 0).placements
      origins = [placed[link.from].origin, placed[link.to].origin]
      if origins[0] == origins[1] { return none }
      parts = origins.map(origin => placed.count((_, placement) => placement.origin == origin))
      Unchecked { link, holds: min(parts[0], parts[1]) }
    })
    .sorted_by(listed => (-listed.holds, listed.link.id.author, listed.link.id.number))
}

fn model_audit(entries: [Entry], tolerance: Int) -> Audit {
  layout = layout_of(entries, tolerance)
  var reported = List<List<Link>>(), passing = List<List<Link>>()
  for link in layout.links {
    if layout.conflicts.any(conflict => conflict.link == link) {
      reported.push(layout.loop_closed_by(link))
    } else if not layout.placements.any((_, placement) => placement.via == link) {
      passing.push(layout.loop_closed_by(link))
    }
  }

  cleared = layout.links.filter(link => passing.any(path => path.has(link)))
  in_doubt =
    layout.links.filter(link => not cleared.has(link) and reported.any(path => path.has(link)))
  Audit {
    cleared: cleared.size,
    in_doubt: in_doubt.size,
    tasks: model_tasks(reported, in_doubt),
    unchecked: splitting_links(entries),
  }
}

fn model_tasks(reported: [List<Link>], in_doubt: [Link]) -> List<Task> {
  var waiting = List.filled_by(reported.size, at => Size(at)), tasks = List<Task>()
  while not waiting.is_empty() {
    best = in_doubt.min_by(link => (-waiting.count(at => reported[at].has(link)), link.id))
      else panic("a reported loop has a link in doubt")
    loops = waiting.filter(at => reported[at].has(best))
    links = in_doubt.filter(link => loops.all(at => reported[at].has(link)))
    waiting.retain(at => not loops.has(at))
    tasks.push(Task { loops, links })
  }

  tasks
}

test "matches a simple model, with retractions" (moves: List<Move>) {
  (entries, tolerance) = (entries_of(moves), each(0, 3))
  expect audit_of(entries, tolerance) == model_audit(entries, tolerance)
}

test "matches a simple model, with several wrong links" (seed: u32) {
  entries = flawed_survey(Int(seed) * 8 + each(0..8))
  expect audit_of(entries, 10) == model_audit(entries, 10)
}

test "if one link is wrong, there's at most one task, and it lists that link" (seed: u32) {
  var rng = random.new(seed)
  perfect = perfect_survey(edit rng)
  for at, odd in perfect {
    var entries = copy perfect
    spoil(edit entries[at], edit rng)
    tasks = audit_of(entries, 10).tasks
    expect tasks.size <= 1 and tasks.all(task => task.links.any(link => link.id == odd.id))
  }
}

test "a loop that passes clears a link that's also on a reported one" {
  entries = [
    link_entry(amal(1), "a", "b"),
    link_entry(amal(2), "a", "b", Offset { x: 10 }),
    link_entry(amal(3), "a", "b", Offset { x: 11 }),
  ]
  expect audit_of(entries, 10) is Audit { cleared: 2, in_doubt: 1, unchecked: [], .. }
}

test "an unchecked link holds the smaller part, even if that has the origin" {
  corridor = List.filled_by(4, at => link_entry(amal(at + 1), "s{at}", "s{at + 1}"))
  expect audit_of(corridor, 10).unchecked.map(listed => (listed.link.id, listed.holds))
    == [(amal(2), 2), (amal(3), 2), (amal(1), 1), (amal(4), 1)]
}

test "only the remaining links matter, and not their order" (moves: List<Move>, seed: u8) {
  entries = entries_of(moves)
  links = journal_of(entries).standing_links()
  var remaining = entries.filter(entry => links.any(link => link.id == entry.id))
  var rng = random.new(seed)
  rng.shuffle(edit remaining)
  expect audit_of(remaining, 2) == audit_of(entries, 2)
}

// Does README.md's steps 1 and 2 for one audit. `truth` has what measuring each link again gives.
fn work_from(audit: Audit, edit entries: List<Entry>, edit truth: Map<EntryId, Content>) {
  for task in audit.tasks {
    for link in task.links {
      record_again(link, edit entries, edit truth)
      if entries.has(Entry { id: link.id, content: truth[link.id] }) { continue }
      entries.push(retraction_entry(carla(entries.size + 1), link.id))
      break
    }
  }

  for listed in audit.unchecked { record_again(listed.link, edit entries, edit truth) }
}

fn record_again(link: Link, edit entries: List<Entry>, edit truth: Map<EntryId, Content>) {
  fresh = Entry { id: carla(entries.size + 1), content: truth[link.id] }
  truth[fresh.id] = fresh.content
  entries.push(fresh)
}

fn expect_steps_mend(take entries: List<Entry>, perfect: [Entry]) {
  var truth = Map.of(perfect, entry => (copy entry.id, copy entry.content))

  // That's a day for each link to be put on a loop, and another for it to be measured again.
  for _ in 0..2 * perfect.size { work_from(audit_of(entries, 10), edit entries, edit truth) }

  expect audit_of(entries, 10) is Audit { tasks: [], unchecked: [], .. }
  for link in journal_of(entries).standing_links() {
    expect entries.has(Entry { id: link.id, content: truth[link.id] })
  }
}

test "README.md's steps get past a task that lists only a good link" {
  perfect = [
    link_entry(amal(1), "door", "hall", Offset { x: 1000 }),
    link_entry(amal(2), "door", "hall", Offset { x: 1000 }),
    link_entry(amal(3), "hall", "well", Offset { x: 1000 }),
    link_entry(amal(4), "door", "well", Offset { x: 2000 }),
  ]
  flawed = [
    perfect[0],
    link_entry(amal(2), "door", "hall", Offset { x: 1500 }),
    perfect[2],
    link_entry(amal(4), "door", "well", Offset { x: 7000 }),
  ]
  expect_steps_mend(flawed, perfect)
}

test "README.md's steps get rid of every wrong link, unless mistakes cancel out" (seed: u32) {
  var rng = random.new(seed)
  perfect = perfect_survey(edit rng)
  var flawed = copy perfect

  // Each mistake is larger than those before it put together, so no loop passes with any of them.
  for mistake in [100, 200, 400, 800, 1600] {
    at = rng.below(flawed.size)
    if edit flawed[at].content is :link(link) { link.offset.z += i32(mistake) }
  }

  expect_steps_mend(flawed, perfect)
}
