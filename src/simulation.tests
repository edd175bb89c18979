// Plays generated surveys, and reads back what's printed. Reports, refused retractions and what's
// lacking after a contact are checked against each laptop's journal, and `near` against `show`.
import ./geometry { Offset, Pose, Radius }
import ./journal { Link }
import ./radio { Faults, Percent }
import ./samples { ContactLength, Nudge, Room, Team }

// Only a laptop's first few entries are retracted, so that steps often concern the same ones.
type EarlyNumber = Int where 1 <= it <= 4

type Step =
  | measure(from: Room, to: Room, Offset)
  | measure_nearby(from: Room, to: Room, x: Nudge, z: Nudge)
  | retract(author: Team, EarlyNumber)
  | meet(peer: Team, ContactLength?, crashes: Bool)

fn script_of(steps: [(Team, Step)], faults: Faults) -> Script {
  var survey = Script()
  survey.add_line("laptops amal badr carla")
  survey.add_line("faults loss {faults.loss} delay {faults.delay} repeat {faults.repeat}")
  for (team, step) in steps { survey.add_line(line_of(team, step)) }
  survey
}

// The line is blank if a script couldn't have that step.
fn line_of(team: Team, step: Step) -> Text {
  match step {
    :measure(from, to, _) if from == to => ""
    :measure(from, to, Offset { x, y, z, turns }) =>
      "link {team.name} {from.name} {to.name} {x} {y} {z} {turns}"
    :measure_nearby(from, to, x, z) => line_of(team, :measure(from, to, Offset { x, z }))
    :retract(author, number) => "retract {team.name} {author.name}:{number}"
    :meet(peer, _, _) if peer == team => ""
    :meet(peer, length, crashes) => {
      limit = if length is some(messages) { "for {messages}" } else { "" }
      crash = if crashes { "crash {peer.name}" } else { "" }
      "meet {team.name} {peer.name} {limit} {crash}"
    }
  }
}

fn poor_radio(loss: Percent) -> Faults { Faults { loss, delay: 10, repeat: 10 } }

fn settings_with(tolerance: Distance, seed: Int) -> Settings {
  Settings { tolerance, seed, prints_messages: false, prints_audits: false }
}

fn Simulation.printed_by(edit self, event: Event) -> List<Text> {
  var lines = List<Text>()
  @play(event, line => lines.push(line))
  lines
}

fn simulation_after(steps: [(Team, Step)], tolerance: Distance) -> Simulation {
  var simulation = Simulation(settings_with(tolerance, seed: 1))
  for event in script_of(steps, Faults {}).events { _ = simulation.printed_by(event) }
  simulation
}

data Row { frame: Text, pose: Pose, source: Text }
data Loop { id: Text, distance: Int, turns: Int, path: List<Text> }

// What's printed below one `==` heading.
data Section { heading: Text, rows: Map<Text, Row> = Map(), loops: List<Loop> = [] }

fn number(word: Str) -> Int { word.to_int() else panic("`{word}` isn't a number") }

fn read_back(lines: [Text]) -> List<Section> {
  var sections = List<Section>(), frame = ""
  for at, line in lines {
    if line.starts_with("== ") {
      sections.push(Section { heading: line })
      continue
    }

    if lines[at - 1].starts_with("loop ") { continue }
    edit section = sections[sections.size - 1]
    words = line.words().list()
    match words {
      ["frame", "of", origin] => frame = origin
      ["scan", "x", "y", "z", "turns", "placed", "from"] => {}
      ["loop", "closed", "by", id, "misses", "by", distance, "mm", ..] => section.loops.push(Loop {
        id,
        distance: number(distance),
        turns: if words.size > 8 { number(words[9]) } else { 0 },
        path: lines[at + 1].words().map(word => "{word}"),
      })
      [scan, x, y, z, turns, ..] => {
        pose = Pose { x: number(x), y: number(y), z: number(z), turns: number(turns) }
        repeated = section.rows.put(scan, Row { frame, pose, source: words[5..].join(" ") })
        expect repeated is none
      }
      else => panic("can't read `{line}`")
    }
  }

  sections
}

fn Section.owners(self) -> List<Text> {
  @heading[3..].cut(':').0.split_text(", ").map(name => "{name}")
}

fn expect_positions(section: Section, layout: Layout) {
  expect section.rows.size == layout.placements.size
  for scan, placement in layout.placements {
    source = if placement.via is some(link) {
      "{if link.to == scan { link.from } else { link.to }} ({link.id.author}:{link.id.number})"
    } else {
      "-"
    }

    expect section.rows.get(scan) == Row { frame: placement.origin, pose: placement.pose, source }
  }
}

// This works from the printed positions, as a reader would, and not from the layout's conflicts.
fn expect_loops(section: Section, links: [Link], tolerance: Int) {
  var expected = List<Text>()
  for link in links {
    expect section.rows[link.from].frame == section.rows[link.to].frame
    (a, b) = (section.rows[link.from].pose.forward(link.offset), section.rows[link.to].pose)
    squared = [a.x - b.x, a.y - b.y, a.z - b.z].sum(gap => i128(gap) * gap)
    if a.turns == b.turns and squared <= tolerance * tolerance { continue }
    shown = section.loops.get(expected.size) else panic("{link.id} isn't reported")
    expected.push("{link.id}")
    distance = i128(shown.distance)
    expect squared <= distance * distance
      and (distance == 0 or (distance - 1) * (distance - 1) < squared)
    expect shown.turns == [0, 1, 2, 1][(a.turns - b.turns).abs()]
    expect shown.path[..3] == [link.from, "({link.id})", link.to] and shown.path.last() == link.from
    for at in 3..shown.path.size by 2 {
      (here, id, there) = (shown.path[at - 1], shown.path[at], shown.path[at + 1])
      expect section.rows[here].source == "{there} {id}"
        or section.rows[there].source == "{here} {id}"
    }
  }

  expect section.loops.map(shown => copy shown.id) == expected
}

fn expect_counts(section: Section, tolerance: Int) {
  words = section.heading.cut(':').1?.words().list() else panic("a heading has a colon")
  frames = Set.of(section.rows.map((_, row) => copy row.frame))
  expect words.filter_map(word => word.to_int())
    == [section.rows.size, frames.size, section.loops.size, tolerance]
}

fn expect_true_report(steps: [(Team, Step)], tolerance: Distance) {
  var simulation = simulation_after(steps, tolerance), lines = List<Text>()
  print_views(simulation.laptops, tolerance, prints_audits: false, line => lines.push(line))
  sections = read_back(lines)
  expect sections.flat_map(section => section.owners()).sorted() == ["amal", "badr", "carla"]
  for name, laptop in copy simulation.laptops {
    layout = Layout.of(laptop.journal, tolerance)
    section = sections.first_where(listed => listed.owners().has(name)) else panic("it's listed")
    expect_positions(section, layout)
    expect_loops(section, laptop.journal.standing_links(), tolerance)
    expect_counts(section, tolerance)
    for peer, other in simulation.laptops {
      expect section.owners().has(peer) == (Layout.of(other.journal, tolerance) == layout)
    }

    var own = List<Text>()
    simulation.play(:show(name), line => own.push(line))
    heading = "== {name}:{section.heading.cut(':').1 else ""}"
    expect read_back(own) == [Section { ..section, heading }]
  }
}

test "what's printed is true of each laptop that it's printed for" (steps: List<(Team, Step)>) {
  expect_true_report(steps, each(0, 3))
}

test "laptops with as many scans, groups and loops are still shown apart if those differ" {
  (from, to, x) = each((Room.a, Room.b, 2), (Room.b, Room.c, 1), (Room.b, Room.a, 1))
  expect_true_report(
    [(:amal, :measure_nearby(:a, :b, 1, 0)), (:badr, :measure_nearby(from, to, i32(x), 0))],
    0,
  )
}

test "laptops with the same positions are shown apart if their loops differ" {
  expect_true_report(
    [
      (:amal, :measure_nearby(:a, :b, 0, 0)),
      (:amal, :meet(:badr, none, false)),
      (:amal, :meet(:carla, none, false)),
      (:badr, :measure_nearby(:a, :b, 2, 0)),
      (:badr, :measure_nearby(:b, :a, 3, 1)),
      (:carla, :measure(:a, :b, Offset { turns: 2 })),
    ],
    0,
  )
}

// Works out the lines by hand from the printed positions, as a surveyor would.
fn Section.near_lines(self, owner: Str, center: Str, radius: Int) -> List<Text> {
  here = @rows.get(center) else return ["{owner} can't look near {center}: it has no such scan"]
  var found = List<(Int, Text, Text)>()
  for scan, row in @rows {
    var x = row.pose.x - here.pose.x, y = row.pose.y - here.pose.y, turns = row.pose.turns
    z = row.pose.z - here.pose.z
    squared = [x, y, z].sum(gap => i128(gap) * gap)
    if scan == center or row.frame != here.frame or squared > radius * radius { continue }

    // Turn the whole frame back until the center faces along the x axis.
    for _ in 0..here.pose.turns { (x, y, turns) = (y, -x, (turns + 3) % 4) }
    distance = if squared == 0 { 0 } else { Int(squared - 1).isqrt() + 1 }
    found.push((distance, scan, "{x} {y} {z} {turns}"))
  }

  noun = if found.size == 1 { "scan" } else { "scans" }
  var lines: List<Text> = ["== near {center}, for {owner}: {found.size} {noun} within {radius} mm"]
  for (distance, scan, numbers) in found.sorted() {
    lines.push("  {scan}, {distance} mm away, at {numbers}")
  }

  lines
}

test "`near` agrees with `show`" (steps: List<(Team, Step)>, radius: Radius) {
  var simulation = simulation_after(steps, 0)
  for team in Team.all {
    shown = read_back(simulation.printed_by(:show(team.name)))[0]
    for room in Room.all {
      for limit in [0, 3, radius, 2_147_483_647] {
        expect simulation.printed_by(:near(team.name, room.name, limit))
          == shown.near_lines(team.name, room.name, limit)
      }
    }
  }
}

test "a laptop ends with each retraction it tried, or the last lines say so, never both" (
  steps: List<(Team, Step)>,
  seed: u8,
) {
  survey = script_of(steps, poor_radio(each(0, 30)))
  settings = Settings { ..settings_with(10, seed), prints_audits: true }
  var simulation = Simulation(settings), expected = List<Text>(), lines = List<Text>()
  for event in survey.events { expected += simulation.printed_by(event) }
  expected.push("end of script")
  print_views(simulation.laptops, 10, prints_audits: true, line => expected.push(line))

  // This goes by the script and the journals, and not by which lines were refused.
  for event in survey.events {
    :retract(name, link) = event else continue
    if simulation.laptops[name].journal.entries.values().has(:retraction(link)) { continue }
    expected.push_unique("== {name} never retracted {link}: it had no such link when it tried")
  }

  run(survey, settings, line => lines.push(line))
  expect lines == expected
}

test "a `meet` line says what's still lacking, unless the two part with the same entries" (
  steps: List<(Team, Step)>,
  seed: u8,
) {
  var simulation = Simulation(settings_with(10, seed))
  for event in script_of(steps, poor_radio(each(0, 30, 80))).events {
    lines = simulation.printed_by(event)
    :meet(Contact { first, second, .. }) = event else continue
    var expected = List<Text>()
    for (name, peer) in [(first, second), (second, first)] {
      (own, theirs) = (simulation.laptops[name].journal, simulation.laptops[peer].journal)
      lacking = Set.of(theirs.entries.keys()).difference(Set.of(own.entries.keys()))
      if lacking.size > 0 { expected.push("{name} still lacks {lacking.size}") }
      expect lines[0].contains("still lacks") == (own.entries != theirs.entries)
    }

    expect lines[0].split_text(", ").map(part => "{part}")[4..] == expected
  }
}
