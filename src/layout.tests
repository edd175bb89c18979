import random
import ./geometry { Offset, Pose }
import ./journal { Entry, EntryId }
import ./samples { Move, amal, badr, entries_of, layout_of, link_entry, retraction_entry }

// A walk round a pillar, turning at each corner. The last side is too long by `error`.
fn pillar(error: i32) -> List<Entry> {
  side = Offset { x: 1000, turns: 1 }
  [
    link_entry(amal(1), "a", "b", side),
    link_entry(amal(2), "b", "c", side),
    link_entry(badr(1), "c", "d", side),
    link_entry(badr(2), "d", "a", Offset { ..side, x: 1000 + error }),
  ]
}

test "a loop is reported only if it misses by more than the tolerance" {
  expect layout_of(pillar(10), 10).conflicts.is_empty()
  conflicts = layout_of(pillar(11), 10).conflicts
  expect conflicts.map(conflict => (conflict.link.id, conflict.miss.distance)) == [(badr(1), 11)]
}

test "retracting any link of a loop clears its conflict" {
  retraction = retraction_entry(amal(3), each(amal(1), amal(2), badr(1), badr(2)))
  expect layout_of(pillar(50) + [retraction], 10).conflicts.is_empty()
}

test "shuffled and repeated entries give the same layout" (moves: List<Move>, seed: u8) {
  entries = entries_of(moves)
  var arrivals = entries + entries, rng = random.new(seed)
  rng.shuffle(edit arrivals)
  expect layout_of(arrivals, 2) == layout_of(entries, 2)
}

test "it doesn't matter who retracted a link, or whether it ever arrived" (moves: List<Move>) {
  entries = entries_of(moves)
  full = layout_of(entries, 2)
  by_another = entries.map(entry => if entry.content is :retraction(link) {
    retraction_entry(
      EntryId { author: "carla-for-{entry.id.author}", number: entry.id.number },
      link,
    )
  } else {
    entry
  })

  expect layout_of(by_another, 2) == full

  standing = entries.filter(entry => full.links.any(link => link.id == entry.id))
  sparse = layout_of(standing, 2)
  expect sparse.conflicts == full.conflicts
  for scan, placement in full.placements {
    expect placement == (sparse.placements.get(scan) else frames.Placement { origin: scan })
  }
}

test "a conflict's loop returns to its start by trusted links, and visits no scan twice" (
  moves: List<Move>,
) {
  layout = layout_of(entries_of(moves), 0)
  for conflict in layout.conflicts {
    var scan = copy conflict.link.from, visited = Set<Scan>()
    for at, link in layout.loop_closed_by(conflict.link) {
      expect (link == conflict.link) == (at == 0)
      expect layout.placements.any((_, placement) => placement.via == link) == (at > 0)
      expect scan == link.from or scan == link.to
      scan = link.other_end(scan)
      is_new = visited.add(scan)
      expect is_new
    }

    expect scan == conflict.link.from and not visited.is_empty()
  }
}

// The model keeps each scan's best route so far, and tries every link until no route improves.
data Route { origin: Scan, ids: List<EntryId> = [], pose: Pose = Pose {} }

fn Route.rank(self) -> (Scan, Int, List<EntryId>) { (@origin, @ids.size, @ids) }

fn turned(step: Pose, turns: Int) -> Pose {
  if turns == 0 { step } else { turned(Pose { ..step, x: -step.y, y: step.x }, turns - 1) }
}

fn walked(start: Pose, step: Pose) -> Pose {
  Pose { x, y, z, turns } = turned(step, start.turns)
  Pose { x: start.x + x, y: start.y + y, z: start.z + z, turns: (start.turns + turns) % 4 }
}

fn step_along(link: Link) -> Pose {
  Offset { x, y, z, turns } = link.offset
  Pose { x, y, z, turns }
}

fn step_against(link: Link) -> Pose {
  step = step_along(link)
  turns = (4 - step.turns) % 4
  turned(Pose { x: -step.x, y: -step.y, z: -step.z, turns }, turns)
}

fn improve(edit routes: Map<Scan, Route>, from: Scan, to: Scan, id: EntryId, step: Pose) {
  Route { origin, ids, pose } = routes[from]
  candidate = Route { origin, ids: ids + [id], pose: walked(pose, step) }
  if candidate.rank() < routes[to].rank() { routes[to] = candidate }
}

test "matches a simple model" (moves: List<Move>) {
  tolerance = each(0, 3)
  entries = entries_of(moves)
  var routes = Map<Scan, Route>(), links = List<Link>()
  for entry in entries {
    :link(link) = entry.content else continue
    for scan in [link.from, link.to] { routes[scan] = Route { origin: scan } }
    if not entries.any(other => other.content == :retraction(entry.id)) {
      links.push(Link { id: entry.id, from: link.from, to: link.to, offset: link.offset })
    }
  }

  for _ in 0..routes.size {
    for link in links {
      improve(edit routes, link.from, link.to, link.id, step_along(link))
      improve(edit routes, link.to, link.from, link.id, step_against(link))
    }
  }

  Layout { placements, conflicts, .. } = layout_of(entries, tolerance)
  expect placements.size == routes.size
  for scan, route in routes {
    expect placements[scan].origin == route.origin and placements[scan].pose == route.pose
    expect placements[scan].via?.id == route.ids.last()
  }

  wrong = links.filter(link => {
    (a, b) = (walked(routes[link.from].pose, step_along(link)), routes[link.to].pose)
    distance = F64(a.x - b.x).hypot(F64(a.y - b.y)).hypot(F64(a.z - b.z))
    a.turns != b.turns or distance > F64(tolerance) + 0.001
  })

  expect conflicts.map(conflict => conflict.link) == wrong.sorted_by(link => link.id)
}
