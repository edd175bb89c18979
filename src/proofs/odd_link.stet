// Why a single wrong link is on every reported loop, and on none that passes. All the scans on one
// side of it have drifted alike, so the loops that cross it miss equally, and the rest close
// exactly.
part of audit

spec fn is_only_odd_link(layout: Layout, real: Map<Scan, Pose>, odd: Link) -> Bool {
  every link in layout.links { link == odd or is_true_to(real, link) }
}

spec fn drift_of(layout: Layout, real: Map<Scan, Pose>, scan: Scan) -> Drift {
  opaque
  geometry.drift(real.get(scan) else Pose {}, layout.placements.get(scan)?.pose else Pose {})
}

spec fn ends_drift_alike(
  layout: Layout,
  tolerance: Distance,
  real: Map<Scan, Pose>,
  link: Link,
) -> Bool {
  drift_of(layout, real, link.from).is_near(drift_of(layout, real, link.to), tolerance)
}

proof fn odd_link_explains_all(
  layout: Layout,
  tolerance: Distance,
  real: Map<Scan, Pose>,
  odd: Link,
) {
  require is_only_odd_link(layout, real, odd) and reports_misses(layout, tolerance)
  require layout.conflicts.size > 0
  claim layout.links.has(odd) and could_explain_all(layout, odd)

  prove every closing in layout.links {
    if closing != odd {
      (any conflict in layout.conflicts { conflict.link == closing })
        == (layout.is_on_loop(odd, closing) and not ends_drift_alike(layout, tolerance, real, odd))
    }
  } by {
    true_links_miss_by_the_drift(layout, tolerance, real, closing)
    only_crossing_loops_drift(layout, tolerance, real, odd, closing)
  }

  first = layout.conflicts[0].link
  closing_link_is_in_doubt(layout, 0)
  only_trusted_links_are_relied_on(layout, first.from, odd)
  only_trusted_links_are_relied_on(layout, first.to, odd)
}

proof fn true_links_miss_by_the_drift(
  layout: Layout,
  tolerance: Distance,
  real: Map<Scan, Pose>,
  link: Link,
) {
  require reports_misses(layout, tolerance) and layout.links.has(link) and is_true_to(real, link)
  claim ends_drift_alike(layout, tolerance, real, link)
    != any conflict in layout.conflicts { conflict.link == link }

  (from, to) = (layout.placements[link.from].pose, layout.placements[link.to].pose)
  if from.forward(link.offset) returns measured {
    geometry.true_offsets_pass_on_drift(real[link.from], real[link.to], link.offset, from, measured)
    geometry.poses_differ_as_drifts_do(real[link.to], measured, to, tolerance)
  }
}

proof fn only_crossing_loops_drift(
  layout: Layout,
  tolerance: Distance,
  real: Map<Scan, Pose>,
  odd: Link,
  closing: Link,
) {
  require is_only_odd_link(layout, real, odd) and layout.links.has(closing) and closing != odd
  claim ends_drift_alike(layout, tolerance, real, closing)
    == (not layout.is_on_loop(odd, closing) or ends_drift_alike(layout, tolerance, real, odd))

  each_side_drifts_as_one(layout, real, odd, closing.from)
  each_side_drifts_as_one(layout, real, odd, closing.to)
  if layout.is_on_loop(odd, closing) {
    loops_join_the_same_sides(layout, odd, closing)
    each_side_drifts_as_one(layout, real, odd, odd.from)
    each_side_drifts_as_one(layout, real, odd, odd.to)
  } else {
    prove top_of_side(layout, odd, closing.from) == top_of_side(layout, odd, closing.to)
  }
}

proof fn each_side_drifts_as_one(layout: Layout, real: Map<Scan, Pose>, odd: Link, scan: Scan) {
  require is_only_odd_link(layout, real, odd) and layout.placements.has(scan)
  claim drift_of(layout, real, scan) == drift_of(layout, real, top_of_side(layout, odd, scan))
  decreases layout.placements[scan].depth

  if layout.placements[scan].via is some(via) and via != odd {
    (from, to) = (layout.placements[via.from].pose, layout.placements[via.to].pose)
    geometry.true_offsets_pass_on_drift(real[via.from], real[via.to], via.offset, from, to)
    prove drift_of(layout, real, via.from) == drift_of(layout, real, via.to)
    each_side_drifts_as_one(layout, real, odd, via.other_end(scan))
  }
}
