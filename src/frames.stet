// Chooses which links to trust, and places each scan in a frame by them.
import ./geometry { Pose, fits_exactly }
import ./journal { Link, Scan }

pub data Placement {
  origin: Scan,  // Scans share a frame if they have the same origin.
  pose: Pose = Pose {},
  depth: Size = 0,    // How many trusted links lead here from the origin.
  via: Link? = none,  // The last of those links.
}

pub type Placements = Map<Scan, Placement>

// Whether a chain of exactly `length` links leads from `start` to `end`, each in either direction.
pub spec fn has_chain(links: [Link], start: Scan, end: Scan, length: Int) -> Bool {
  if length <= 0 { return start == end }
  any link in links {
    link.touches(end) and has_chain(links, start, link.other_end(end), length - 1)
  }
}

pub spec fn share_frame(placed: Placements, a: Scan, b: Scan) -> Bool {
  placed.get(a) is some(first) and placed.get(b) is some(second) and first.origin == second.origin
}

// Each scan is either its frame's origin, or sits exactly where one of the links puts it relative
// to a scan that's a step nearer the origin.
pub spec fn follows_links(placed: Placements, links: [Link]) -> Bool {
  every scan, placement in placed {
    if placement.via is some(link) {
      links.has(link)
        and link.touches(scan)
        and share_frame(placed, link.from, link.to)
        and placed[link.other_end(scan)].depth + 1 == placement.depth
        and fits_exactly(placed[link.from].pose, link.offset, placed[link.to].pose)
    } else {
      placement == Placement { origin: scan }
    }
  }
}

// No link offers a scan a shorter way from the origin than the one that it was placed by.
pub spec fn has_no_shortcuts(placed: Placements, links: [Link]) -> Bool {
  every link in links {
    if placed.get(link.from) is some(from) and placed.get(link.to) is some(to) {
      from.depth <= to.depth + 1 and to.depth <= from.depth + 1
    }
  }
}

// Each frame's origin is the first of its scans by name.
pub spec fn origins_come_first(placed: Placements) -> Bool {
  every scan, placement in placed {
    placement.origin <= scan
      and placed.get(placement.origin) == Placement { origin: placement.origin }
  }
}

// Every scan that both have is placed alike, and any that just one has is alone in its own frame.
pub spec fn differ_only_in_lone_scans(a: Placements, b: Placements) -> Bool {
  every scan: Scan {
    (a.get(scan) else Placement { origin: scan }) == (b.get(scan) else Placement { origin: scan })
  }
}

// Scans that no link touches are placed last, so that they can't affect the others. A laptop only
// knows of such a scan if it received a link that has since been retracted.
pub fn place(scans: [Scan], links: [Link]) -> Placements {
  proved require every link in links { scans.has(link.from) and scans.has(link.to) }
  claim every scan: Scan { result.has(scan) == scans.has(scan) }
  claim every link in links { share_frame(result, link.from, link.to) }
  claim follows_links(result, links)
  claim has_no_shortcuts(result, links) and origins_come_first(result)
  claim place_linked(links) returns _ and differ_only_in_lone_scans(result, place_linked(links))

  var placed = place_linked(links)
  spec linked = placed
  for at, scan in scans {
    invariant every done in scans[..at] { placed.has(done) }
    invariant every done, _ in placed { scans.has(done) }
    invariant every done, placement in linked { placed.get(done) == placement }
    invariant every done, placement in placed {
      linked.has(done) or placement == Placement { origin: done }
    }

    if not placed.has(scan) { placed[scan] = Placement { origin: scan } }
  }

  placed
}

// Each scan that's still unplaced at its turn becomes the origin of a new frame.
fn place_linked(links: [Link]) -> Placements {
  claim every scan, _ in result {
    any link in links { link.touches(scan) }
  }

  claim every link in links { share_frame(result, link.from, link.to) }
  claim follows_links(result, links)
  claim has_no_shortcuts(result, links) and origins_come_first(result)

  touching = links_by_scan(links)
  scans = touching.keys().sorted()
  prove every scan in scans {
    any link in links { link.touches(scan) }
  } by {
    prove touching.has(scan)
    prove links[touching[scan][0]].touches(scan)
  }

  prove every link in links { scans.has(link.from) and scans.has(link.to) }
  var placed = Placements()
  for at, scan in scans {
    invariant every done in scans[..at] { placed.has(done) }
    invariant every done, _ in placed {
      any link in links { link.touches(done) }
    }

    invariant has_no_shortcuts(placed, links) and origins_come_first(placed)

    // Each frame is finished before the next begins, so no link leads out of the placed scans.
    invariant follows_links(placed, links) and is_open_only_at(placed, links, [])

    if not placed.has(scan) {
      prove every other in scans { placed.has(other) or scan <= other }
      spec before = placed
      add_frame(edit placed, scan, links, touching)
      prove every other, _ in placed { before.has(other) or scans.has(other) }
      prove every other, placement in placed {
        before.has(other) or (placement.origin == scan and scan <= other)
      }
    }
  }

  placed
}

// For each scan, where the links that touch it are in the list of links.
type LinkIndex = Map<Scan, List<Size>>

spec fn is_index_of(touching: LinkIndex, links: [Link]) -> Bool {
  (every scan, found in touching {
    found.size > 0 and every at in found { at < links.size and links[at].touches(scan) }
  })
    and every at, link in links {
      touching.get(link.from) is some(from)
        and from.has(at)
        and touching.get(link.to) is some(to)
        and to.has(at)
    }
}

fn links_by_scan(links: [Link]) -> LinkIndex {
  claim is_index_of(result, links)

  var touching = LinkIndex()
  for at, link in links {
    invariant is_index_of(touching, links[..at])

    touching.get_or_insert(link.from, []).push(at)
    touching.get_or_insert(link.to, []).push(at)
  }

  touching
}

// No link joins two frames, and only those of the `open` scans lead to scans that aren't placed
// yet.
spec fn is_open_only_at(placed: Placements, links: [Link], open: [Scan]) -> Bool {
  every link in links {
    match (placed.has(link.from), placed.has(link.to)) {
      (true, true) => share_frame(placed, link.from, link.to)
      (true, false) => open.has(link.from)
      (false, true) => open.has(link.to)
      (false, false) => true
    }
  }
}

// No scan has been dropped or moved. The new ones are in the origin's frame, and are that origin
// and some that the links touch.
spec fn has_grown_from(
  placed: Placements,
  before: Placements,
  origin: Scan,
  links: [Link],
) -> Bool {
  placed.get(origin) == Placement { origin }
    and (every scan, placement in before { placed.get(scan) == placement })
    and every scan, placement in placed {
      before.has(scan)
        or (placement.origin == origin
          and (scan == origin or any link in links { link.touches(scan) }))
    }
}

// The scans from `reached[from]` on are in order of their depth, which grows by one at most.
spec fn is_queue(placed: Placements, reached: [Scan], from: Int) -> Bool {
  every j in 0..reached.size {
    every i in 0..=j {
      placed.get(reached[i]) is some(earlier)
        and placed.get(reached[j]) is some(later)
        and earlier.depth <= later.depth
        and (i < from or later.depth <= earlier.depth + 1)
    }
  }
}

// Searches breadth first, so that each scan is placed by a shortest chain.
fn add_frame(edit placed: Placements, origin: Scan, links: [Link], touching: LinkIndex) {
  proved require is_index_of(touching, links) and not placed.has(origin)
  proved require follows_links(placed, links) and is_open_only_at(placed, links, [])
  proved require has_no_shortcuts(placed, links)
  claim follows_links(placed, links) and is_open_only_at(placed, links, [])
  claim has_grown_from(placed, old placed, origin, links)
  claim has_no_shortcuts(placed, links)

  placed[origin] = Placement { origin }
  var reached: List<Scan> = [origin], done: Size = 0
  while done < reached.size {
    // Only this frame grows.
    invariant every scan in reached { placed.get(scan)?.origin == origin }

    // Nothing that's placed ever moves.
    invariant has_grown_from(placed, old placed, origin, links)
    invariant follows_links(placed, links) and is_open_only_at(placed, links, reached[done..])
    invariant has_no_shortcuts(placed, links) and is_queue(placed, reached, done)

    scan = reached[done]
    found = touching.get(scan) else []
    for count, at in found {
      invariant done < reached.size and reached[done] == scan
      invariant every other in reached { placed.get(other)?.origin == origin }
      invariant follows_links(placed, links) and is_open_only_at(placed, links, reached[done..])
      invariant has_grown_from(placed, old placed, origin, links)
      invariant has_no_shortcuts(placed, links) and is_queue(placed, reached, done)
      invariant every seen in found[..count] { placed.has(links[seen].other_end(scan)) }

      neighbor = links[at].other_end(scan)
      if not placed.has(neighbor) {
        place_neighbor(edit placed, scan, links, at)
        reached.push(neighbor)
      }
    }

    done += 1
  }
}

// Trusts `links[at]`, which leads from `scan` to a scan that isn't placed yet.
fn place_neighbor(edit placed: Placements, scan: Scan, links: [Link], at: Size) {
  proved require at < links.size and links[at].touches(scan) and follows_links(placed, links)
  proved require placed.has(scan) and not placed.has(links[at].other_end(scan))
  claim follows_links(placed, links)

  link = links[at]
  Placement { origin, pose, depth, .. } = placed[scan]
  placed[link.other_end(scan)] = Placement {
    origin,
    pose: if scan == link.from { pose.forward(link.offset) } else { pose.backward(link.offset) },
    depth: depth + 1,
    via: link,
  }
}
