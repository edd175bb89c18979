// What a laptop makes of its journal: where each scan is, and which loops disagree. It's worked out
// afresh from the whole journal, so it keeps no trace of how the entries arrived.
import ./frames {
  Placements, differ_only_in_lone_scans, follows_links, has_chain, has_no_shortcuts,
  origins_come_first, share_frame,
}
import ./geometry { Distance, Miss, are_within, is_miss_between }
import ./journal { Journal, Link, Scan }

// An unused link, and how far it puts its `to` scan from where that scan was placed.
pub data Conflict { link: Link, miss: Miss }

pub data Layout { links: List<Link>, placements: Placements, conflicts: List<Conflict> }

pub spec fn agrees(placed: Placements, link: Link, tolerance: Distance) -> Bool {
  placed.get(link.from) is some(from)
    and placed.get(link.to) is some(to)
    and are_within(from.pose.forward(link.offset), to.pose, tolerance)
}

// Whether the conflict's miss is the gap between where its link puts a scan and where that scan is.
pub spec fn has_true_miss(placed: Placements, conflict: Conflict) -> Bool {
  placed.get(conflict.link.from) is some(from)
    and placed.get(conflict.link.to) is some(to)
    and is_miss_between(conflict.miss, from.pose.forward(conflict.link.offset), to.pose)
}

pub fn Layout.of(journal: Journal, tolerance: Distance) -> Layout {
  // It uses every link that hasn't been retracted, and no other, and it places every scan.
  claim every link: Link { result.links.has(link) == journal.is_standing(link) }
  claim every scan: Scan { result.placements.has(scan) == journal.mentions(scan) }

  // Each scan sits exactly where its trusted link says.
  claim follows_links(result.placements, result.links)

  // Every scan in a frame has a chain of remaining links to that frame's origin, and no remaining
  // link joins two frames.
  claim every scan, placement in result.placements {
    has_chain(result.links, placement.origin, scan, placement.depth)
  }

  claim every link in result.links { share_frame(result.placements, link.from, link.to) }

  // A frame's origin is its first scan by name, and no chain from there is shorter than the trusted
  // one.
  claim origins_come_first(result.placements)
  claim every scan, placement in result.placements {
    every length in 0..placement.depth {
      not has_chain(result.links, placement.origin, scan, length)
    }
  }

  // A link is reported if, and only if, it misses by more than the tolerance.
  claim every link in result.links {
    agrees(result.placements, link, tolerance)
      or any conflict in result.conflicts { conflict.link == link }
  }

  claim every conflict in result.conflicts {
    result.links.has(conflict.link) and not agrees(result.placements, conflict.link, tolerance)
  }

  // Each is reported once, with the true size of its miss.
  claim result.conflicts.strictly_sorted((a, b) => a.link.id < b.link.id)
  claim every conflict in result.conflicts { has_true_miss(result.placements, conflict) }

  links = journal.standing_links()
  placements = frames.place(journal.scans(), links)
  prove every scan, placement in placements {
    has_chain(links, placement.origin, scan, placement.depth)
  } by {
    trusted_links_lead_to_origin(placements, links, scan)
  }

  prove every scan, placement in placements {
    every length in 0..placement.depth { not has_chain(links, placement.origin, scan, length) }
  } by {
    no_chain_is_shorter(placements, links, scan, length)
  }

  conflicts = find_conflicts(placements, links, tolerance)
  Layout { links, placements, conflicts }
}

// Trusted links fit exactly, so checking them too does no harm.
fn find_conflicts(placed: Placements, links: [Link], tolerance: Distance) -> List<Conflict> {
  claim every link in links {
    agrees(placed, link, tolerance) or any conflict in result { conflict.link == link }
  }

  claim every conflict in result {
    links.has(conflict.link) and not agrees(placed, conflict.link, tolerance)
  }

  claim every conflict in result { has_true_miss(placed, conflict) }
  claim if links.strictly_sorted((a, b) => a.id < b.id) {
    result.strictly_sorted((a, b) => a.link.id < b.link.id)
  }

  var conflicts = List<Conflict>()
  for at, link in links {
    invariant every conflict in conflicts {
      links[..at].has(conflict.link)
        and not agrees(placed, conflict.link, tolerance)
        and has_true_miss(placed, conflict)
    }

    invariant if links.strictly_sorted((a, b) => a.id < b.id) {
      every j in 0..conflicts.size {
        every i in 0..j { conflicts[i].link.id < conflicts[j].link.id }
      }
    }

    measured = placed[link.from].pose.forward(link.offset)
    miss = geometry.miss_beyond(measured, placed[link.to].pose, tolerance) else continue
    conflicts.push(Conflict { link, miss })
  }

  conflicts
}

// The scans of each frame, by its origin. Both are in order of their names.
pub fn Layout.groups(self) -> Map<Scan, List<Scan>> {
  claim every origin, scans in result {
    every scan in scans { @placements.get(scan)?.origin == origin }
  }

  claim every scan, placement in @placements {
    result.get(placement.origin) is some(scans) and scans.has(scan)
  }

  @placements.keys().sorted().group_by(scan => copy @placements[scan].origin)
}

// Whether walking the links in order, each in either direction, leads from `start` to `end`.
pub spec fn leads(path: [Link], start: Scan, end: Scan) -> Bool {
  last = path.last() else return start == end
  last.touches(end) and leads(path[..path.size - 1], start, last.other_end(end))
}

pub spec fn Layout.trusts(self, link: Link) -> Bool {
  @placements.get(link.from)?.via == link or @placements.get(link.to)?.via == link
}

// The unused links whose loops aren't reported.
pub fn Layout.passing_links(self) -> List<Link> {
  reported = Set.of(@conflicts.map(conflict => copy conflict.link))
  @links.filter(link => {
    @placements[link.from].via != link
      and @placements[link.to].via != link
      and not reported.has(link)
  })
}

// The loop that an unused link closes, in walking order: that link, and then the trusted links that
// lead from its `to` scan back to its `from` scan.
pub fn Layout.loop_closed_by(self, unused: Link) -> List<Link> {
  claim if follows_links(@placements, @links) {
    result.first() == unused
      and leads(result, unused.from, unused.from)
      and every at in 1..result.size { @trusts(result[at]) }
  }

  var outward: List<Link> = [unused], homeward = List<Link>()
  var ahead = copy unused.to, behind = copy unused.from
  while ahead != behind {
    invariant if follows_links(@placements, @links) {
      leads(outward, unused.from, ahead)
        and leads(homeward, unused.from, behind)
        and (every at in 1..outward.size { @trusts(outward[at]) })
        and every link in homeward { @trusts(link) }
    }

    if @placements[ahead].depth >= @placements[behind].depth {
      outward.push(@step_toward_origin(edit ahead))
    } else {
      homeward.push(@step_toward_origin(edit behind))
    }
  }

  proof paths_meet(outward, homeward, unused.from, ahead)
  outward + homeward.reversed()
}

fn Layout.step_toward_origin(self, edit scan: Scan) -> Link {
  claim if follows_links(@placements, @links) {
    @trusts(result) and result.touches(scan) and result.other_end(scan) == old scan
  }

  link = @placements[scan].via else panic("a link's ends meet at their origin, or before it")
  scan = link.other_end(scan)
  link
}

// Journals with the same entries, in whatever order, give the same positions and the same
// conflicts.
pub proof fn order_of_arrival_is_ignored(a: Journal, b: Journal, tolerance: Distance) {
  require a.entries == b.entries
  claim if Layout.of(a, tolerance) returns first and Layout.of(b, tolerance) returns second {
    identical(first, second)
  }

  same_members_sorted(a.standing_links(), b.standing_links(), (x, y) => x.id < y.id)
  prove every scan: Scan { a.mentions(scan) == b.mentions(scan) }
  prove every scan in a.scans() { a.mentions(scan) and b.scans().has(scan) }
  same_members_sorted(a.scans(), b.scans(), (x, y) => x < y)
}

// The journals needn't be equal. They may have different retractions of one link, and one may never
// have had a link that the other has retracted.
pub proof fn same_links_give_same_positions(a: Journal, b: Journal, tolerance: Distance) {
  require every link: Link { a.is_standing(link) == b.is_standing(link) }
  claim if Layout.of(a, tolerance) returns first and Layout.of(b, tolerance) returns second {
    differ_only_in_lone_scans(first.placements, second.placements)
  }

  claim if Layout.of(a, tolerance) returns first and Layout.of(b, tolerance) returns second {
    first.links == second.links and first.conflicts == second.conflicts
  }

  same_members_sorted(a.standing_links(), b.standing_links(), (x, y) => x.id < y.id)
  if Layout.of(a, tolerance) returns first and Layout.of(b, tolerance) returns second {
    prove differ_only_in_lone_scans(first.placements, second.placements)
    same_conflicts(first.placements, second.placements, first.links, tolerance)
  }
}

proof fn same_conflicts(a: Placements, b: Placements, links: [Link], tolerance: Distance) {
  require differ_only_in_lone_scans(a, b) and links.strictly_sorted((x, y) => x.id < y.id)
  require every link in links {
    share_frame(a, link.from, link.to) and share_frame(b, link.from, link.to)
  }

  claim if find_conflicts(a, links, tolerance) returns first
      and find_conflicts(b, links, tolerance) returns second {
    first == second
  }

  if find_conflicts(a, links, tolerance) returns first
      and find_conflicts(b, links, tolerance) returns second {
    prove every x in first {
      every y in second {
        if x.link == y.link { x == y }
      }
    }

    same_members_sorted(first, second, (x, y) => x.link.id < y.link.id)
  }
}

proof fn trusted_links_lead_to_origin(placed: Placements, links: [Link], scan: Scan) {
  require follows_links(placed, links) and placed.has(scan)
  claim has_chain(links, placed[scan].origin, scan, placed[scan].depth)
  decreases placed[scan].depth

  if placed[scan].via is some(link) {
    trusted_links_lead_to_origin(placed, links, link.other_end(scan))
  }
}

proof fn no_chain_is_shorter(placed: Placements, links: [Link], scan: Scan, length: Int) {
  require follows_links(placed, links) and has_no_shortcuts(placed, links)
  require every link in links { share_frame(placed, link.from, link.to) }
  require origins_come_first(placed)
  require placed.has(scan) and 0 <= length < placed[scan].depth
  claim not has_chain(links, placed[scan].origin, scan, length)
  decreases length

  if length > 0 {
    prove every link in links {
      if link.touches(scan) {
        not has_chain(links, placed[scan].origin, link.other_end(scan), length - 1)
      }
    } by {
      no_chain_is_shorter(placed, links, link.other_end(scan), length - 1)
    }
  }
}

proof fn paths_meet(outward: [Link], homeward: [Link], start: Scan, meeting: Scan) {
  claim if leads(outward, start, meeting) and leads(homeward, start, meeting) {
    leads(outward + homeward.reversed(), start, start)
  }

  decreases homeward.size

  if homeward.last() is some(last) {
    rest = homeward[..homeward.size - 1]
    paths_meet(outward + [last], rest, start, last.other_end(meeting))
  }
}
