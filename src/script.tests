import unicode
import ./samples { amal }

fn parse(line: [u8]) -> List<Event> {
  var script = Script()
  script.add_line("laptops amal badr carla")
  script.add_line(line)
  script.events[3..]
}

test "reads each kind of line" {
  offset = Offset { x: 2_147_483_647, y: -2_147_483_648, z: 5, turns: 3 }
  expect parse("link amal مدخل well 2147483647 -2147483648 +5 -1")
    == [:link("amal", Measurement { from: "مدخل", to: "well", offset })]
  expect parse("laptops dina emad") == [:join("dina"), :join("emad")]
  expect parse("retract badr amal:12") == [:retract("badr", amal(12))]
  expect parse("meet amal badr") == [:meet(Contact { first: "amal", second: "badr" })]
  expect parse("meet amal badr lose 3 for 9 crash badr lose 5") == [
    :meet(Contact { first: "amal", second: "badr", length: 9, lost: [3, 5], crashing: ["badr"] }),
  ]
  expect parse("faults repeat 1 loss 100 delay 3")
    == [:faults(Faults { loss: 100, delay: 3, repeat: 1 })]
  expect parse("faults") == [:faults(Faults {})]
  expect parse("\tsync  # back at camp") == [:sync]
  expect parse("show carla") == [:show("carla")]
  expect parse("audit carla") == [:audit("carla")]
  expect parse("near carla well 0") == [:near("carla", "well", 0)]
  expect parse("near amal مدخل +2147483647") == [:near("amal", "مدخل", 2_147_483_647)]
  expect parse("# show carla").is_empty() and parse("").is_empty()
}

test "a comment can be in any encoding, and a stray break at either end of a line is harmless" {
  expect parse(concat(["sync # ", [0x85, 0xe9]])) == [:sync]
  expect parse("sync # \u{200f}\u{a0}") == [:sync]
  expect parse("\u{c}sync\r") == [:sync]
}

fn refusal(line: [u8]) -> Text {
  _ = parse(line) catch bad { return bad.reason }
  "accepted"
}

test refusal {
  "dig"                        => "`dig` isn't one of: laptops, link, retract, meet, faults, sync, show, audit, near"
  "laptops"                    => "expected `laptops NAME...`"
  "laptops dina amal"          => "there's already a laptop called `amal`"
  "show dina"                  => "`dina` isn't on an earlier `laptops` line"
  "audit dina"                 => "`dina` isn't on an earlier `laptops` line"
  "audit"                      => "expected `audit LAPTOP`"
  "audit amal badr"            => "expected `audit LAPTOP`"
  "near dina a 5"              => "`dina` isn't on an earlier `laptops` line"
  "near amal a"                => "expected `near LAPTOP SCAN MM`"
  "near amal a 5 mm"           => "expected `near LAPTOP SCAN MM`"
  "near amal a 1.5"            => "`1.5` isn't a whole number of millimeters from 0 to 2147483647"
  "near amal a 1,200"          => "`1,200` isn't a whole number of millimeters from 0 to 2147483647"
  "link amal a b 1 2 3"        => "expected `link LAPTOP FROM TO X Y Z TURNS`"
  "link amal a a 0 0 0 0"      => "a link needs two different scans"
  "link amal a b 1.5 0 0 0"    => "`1.5` isn't a whole number of millimeters that fits in 32 bits"
  "link amal a b 0 0 0 90"     => "`90` isn't a number of quarter turns from -3 to 3"
  "retract amal 3"             => "`3` isn't a link's id, such as amal:1"
  "retract amal amal:0"        => "`amal:0` isn't a link's id, such as amal:1"
  "retract amal dina:1"        => "`dina` isn't on an earlier `laptops` line"
  "meet amal amal"             => "a laptop can't meet itself"
  "meet amal badr for -1"      => "`-1` isn't a number of messages"
  "meet amal badr lose 0"      => "`0` isn't a message's number"
  "meet amal badr crash carla" => "`carla` isn't in this contact"
  "faults loss 101"            => "`101` isn't a percentage from 0 to 100"
  "faults loss"                => "expected `faults [loss PERCENT] [delay PERCENT] [repeat PERCENT]`"
  "sync now"                   => "expected `sync`"
  [0xff]                       => "it isn't UTF-8"
  ['a', 0x1b]                  => "it has a control character"
}

expect parse("link amal a b 0 0 2147483648 0") fails BadLine { .. }
expect parse("near amal a 2147483648") fails BadLine { .. }
expect parse("meet amal badr for") fails BadLine { .. }
expect parse("meet amal badr for 72057594037927936") succeeds
expect parse("meet amal badr for 72057594037927937") fails BadLine { .. }
expect refusal("sync\u{2000}") == "it has an invisible character, U+2000"  // In NFC it's U+2002.
expect refusal("link amal a \u{200e}a\u{200e} 0 0 0 0") == "a link needs two different scans"
expect refusal("laptops amal\u{200e}") == "there's already a laptop called `amal`"

fn chars_with(properties: [Str]) -> Set<Char> {
  var found = Set<Char>()
  for property in properties {
    ranges = unicode.property_ranges(property) else panic("Unicode has this property")
    for range in ranges.chunks(2) {
      for code in range[0]..=range[1] { found.add(Char.of(u32(code)) else continue) }
    }
  }

  found
}

fn unseen_chars() -> Set<Char> {
  blank_braille = Set.of([Char('\u{2800}')])
  chars_with(["Default_Ignorable_Code_Point", "White_Space", "Control", "Format"])
    .union(blank_braille)
}

// Every place where a script can bring in a new name.
fn lines_naming(name: Str) -> List<Text> {
  [
    "laptops {name}",
    "link amal {name} b 0 0 0 0",
    "link amal a {name} 0 0 0 0",
    "near amal {name} 0",
  ]
}

test "a name never holds a character that can't be seen" {
  for c in unseen_chars() {
    if c is ' ' | '\t' | '\n' | '\u{c}' | '\r' { continue }  // These end a word.
    var names: List<Text> = ["ha{c}ll", "{c}", "{c}{c}", "\u{200e}{c}\u{200e}"]
    if c != '\u{200e}' { names += ["hall{c}", "{c}hall", "hall{c}\u{200e}"] }
    for name in names {
      for line in lines_naming(name) { expect parse(line) fails BadLine { .. } }
    }
  }
}

test "left-to-right marks are dropped from both ends of every word" {
  line = each(
    "laptops dina",
    "link amal قاعة entre\u{301} 1 -2 3 0",
    "retract badr amal:12",
    "meet amal badr for 3 crash badr",
    "near amal قاعة 5",
  )
  (before, after) = ("\u{200e}".repeat(each(0..3)), "\u{200e}".repeat(each(0..3)))
  copied = line.words().map(word => "{before}{word}{after}").join(" ")
  expect parse(copied) == parse(line) and parse("{copied}# a remark") == parse(line)
}

test "a name can hold any character that can be seen, and it doesn't matter how it's encoded" {
  visible = chars_with(["Letter", "Mark", "Number", "Punctuation", "Symbol"])
  for c in visible.difference(unseen_chars()) {
    if c == '#' { continue }
    (name, respelled) = ("e{c}", unicode.nfd("e{c}"))
    expect parse("laptops {name}") is [:join(read_as)] and unicode.nfd(read_as) == respelled
    if name == respelled { continue }
    expect lines_naming(name).map(line => parse(line))
      == lines_naming(respelled).map(line => parse(line))
  }
}
