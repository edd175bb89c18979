// Facts about counting scans, which several of the audit's proofs use.
part of audit

proof fn counts_add_up(
  scans: [Scan],
  whole: fn(Scan) -> Bool,
  one: fn(Scan) -> Bool,
  other: fn(Scan) -> Bool,
) {
  require every scan in scans { Int(whole(scan)) == Int(one(scan)) + Int(other(scan)) }
  claim scans.count(whole) == scans.count(one) + scans.count(other)
}

proof fn filter_keeps_scans_distinct(scans: [Scan], keep: fn(Scan) -> Bool) {
  require scans.all_distinct(scan => scan)
  claim scans.filter(keep).all_distinct(scan => scan)
  claim every scan: Scan {
    scans.filter(keep).has(scan) == (scans.has(scan) and keep(scan))
  }
}

proof fn same_scans_same_count(
  a: Layout,
  b: Layout,
  in_a: fn(Scan) -> Bool,
  in_b: fn(Scan) -> Bool,
) {
  require every scan: Scan {
    (a.placements.has(scan) and in_a(scan)) == (b.placements.has(scan) and in_b(scan))
  }

  claim a.placements.keys().count(in_a) == b.placements.keys().count(in_b)

  (of_a, of_b) = (a.placements.keys().filter(in_a), b.placements.keys().filter(in_b))
  filter_keeps_scans_distinct(a.placements.keys(), in_a)
  filter_keeps_scans_distinct(b.placements.keys(), in_b)
  prove every scan: Scan { of_a.has(scan) == of_b.has(scan) }
  pigeonhole(of_a, scan => scan, of_b)
  pigeonhole(of_b, scan => scan, of_a)
}
