// Reads the script of a survey, which has one event on each line. README.md describes the format.
import ./cleaning { BadLine, words_of }
import ./geometry { Offset, Radius, Turns }
import ./journal { EntryId, EntryNumber, Measurement, Scan }
import ./radio { Contact, Faults, Percent }

pub type Event =
  | join(laptop: Text)
  | link(laptop: Text, Measurement)
  | retract(laptop: Text, link: EntryId)
  | meet(Contact)
  | faults(Faults)
  | sync
  | show(laptop: Text)
  | audit(laptop: Text)
  | near(laptop: Text, center: Scan, Radius)

// An event only names laptops that have joined by then.
pub type Script { laptops: Set<Text>, pub readonly events: List<Event> }

table Keyword | usage: Str {
  laptops     | "laptops NAME..."
  link        | "link LAPTOP FROM TO X Y Z TURNS"
  retract     | "retract LAPTOP LINK"
  meet        | "meet LAPTOP LAPTOP [for MESSAGES] [lose MESSAGE]... [crash LAPTOP]..."
  faults      | "faults [loss PERCENT] [delay PERCENT] [repeat PERCENT]"
  sync        | "sync"
  show        | "show LAPTOP"
  audit       | "audit LAPTOP"
  near        | "near LAPTOP SCAN MM"
}

fn Keyword.misused(self) -> BadLine { BadLine { reason: "expected `{@usage}`" } }
fn unexpected(word: Str, wanted: Str) -> BadLine { BadLine { reason: "`{word}` isn't {wanted}" } }

pub fn Script.new() -> Script { Script { laptops: Set(), events: [] } }

pub fn Script.add_line(edit self, line: [u8]) {
  words = words_of(line)
  first = words.first() else return
  keyword = Keyword.from_name(first)
    else fail unexpected(first, "one of: {Keyword.all.map(known => known.name).join(", ")}")
  match (keyword, words[1..]) {
    (:laptops, [_, ..]) => for name in words[1..] { @declare(name) }
    (:link, [name, from, to, x, y, z, turns]) => {
      if from == to { fail BadLine { reason: "a link needs two different scans" } }
      offset = Offset {
        x: parse_length(x),
        y: parse_length(y),
        z: parse_length(z),
        turns: parse_turns(turns),
      }

      @events.push(:link(@laptop(name), Measurement { from, to, offset }))
    }
    (:retract, [name, link]) => {
      id = parse_id(link) else fail unexpected(link, "a link's id, such as amal:1")
      @events.push(:retract(@laptop(name), EntryId { ..id, author: @laptop(id.author) }))
    }
    (:meet, [a, b, ..]) => @events.push(:meet(parse_contact(@laptop(a), @laptop(b), words[3..])))
    (:faults, options) => @events.push(:faults(parse_faults(options)))
    (:sync, []) => @events.push(:sync)
    (:show, [name]) => @events.push(:show(@laptop(name)))
    (:audit, [name]) => @events.push(:audit(@laptop(name)))
    (:near, [name, scan, radius]) => @events.push(:near(@laptop(name), scan, parse_radius(radius)))
    else => fail keyword.misused()
  }
}

// Two laptops with one name would give different entries the same ids.
fn Script.declare(edit self, name: Str) {
  if not @laptops.add(name) {
    fail BadLine { reason: "there's already a laptop called `{name}`" }
  }

  @events.push(:join(name))
}

fn Script.laptop(self, name: Str) -> Text {
  if not @laptops.has(name) { fail unexpected(name, "on an earlier `laptops` line") }
  name
}

fn parse_contact(first: Str, second: Str, options: [Text]) -> Contact {
  if first == second { fail BadLine { reason: "a laptop can't meet itself" } }
  var contact = Contact { first, second }
  for option in options.chunks(2) {
    match option {
      ["for", count] =>
        contact.length = parse_number(count, 0, Size.largest(), "a number of messages")
      ["lose", number] =>
        contact.lost.push(parse_number(number, 1, Int.max_value(), "a message's number"))
      ["crash", name] => {
        if name != first and name != second { fail unexpected(name, "in this contact") }
        contact.crashing.push(name)
      }
      else => fail Keyword.meet.misused()
    }
  }

  contact
}

fn parse_faults(options: [Text]) -> Faults {
  var faults = Faults {}
  for option in options.chunks(2) {
    match option {
      ["loss", percent] => faults.loss = parse_percent(percent)
      ["delay", percent] => faults.delay = parse_percent(percent)
      ["repeat", percent] => faults.repeat = parse_percent(percent)
      else => fail Keyword.faults.misused()
    }
  }

  faults
}

fn parse_id(word: Str) -> EntryId? {
  (author, number) = word.cut_last(':')
  EntryId { author, number: try EntryNumber.of(try (try number).parse_digits(10)) }
}

fn parse_length(word: Str) -> i32 {
  i32(
    parse_number(
      word,
      i32.min_value(),
      i32.max_value(),
      "a whole number of millimeters that fits in 32 bits",
    )
  )
}

fn parse_radius(word: Str) -> Radius {
  parse_number(word, 0, i32.max_value(), "a whole number of millimeters from 0 to 2147483647")
}

// Larger numbers are refused, since they're probably degrees.
fn parse_turns(word: Str) -> Turns {
  parse_number(word, -3, 3, "a number of quarter turns from -3 to 3").floor_mod(4)
}

fn parse_percent(word: Str) -> Percent { parse_number(word, 0, 100, "a percentage from 0 to 100") }

fn parse_number(word: Str, low: Int, high: Int, wanted: Str) -> Int {
  if word.to_int() is some(number) and low <= number <= high { return number }
  fail unexpected(word, wanted)
}
