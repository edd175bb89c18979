import ./geometry { Offset }
import ./journal { Entry }
import ./samples { amal, badr, layout_of, link_entry, retraction_entry }
import ./script { Script }

fn shown(entries: [Entry]) -> Text {
  var lines = List<Text>()
  print_layout(["amal"], layout_of(entries, 10), 10, line => lines.push(line))
  lines.join("\n")
}

test "shows each frame, and each loop without the links that only lead to it" {
  text = shown([
    link_entry(amal(1), "a", "b", Offset { x: 4000, z: -500, turns: 1 }),
    link_entry(amal(2), "b", "c", Offset { x: 1000 }),
    link_entry(amal(3), "b", "d", Offset { y: 1000 }),
    link_entry(badr(1), "c", "d", Offset { x: -1030, y: 1040 }),
    link_entry(badr(2), "d", "e"),
    retraction_entry(badr(3), badr(2)),
  ])
  expect text == """
    == amal: 5 scans in 2 unconnected groups, 1 loop over 10 mm
    frame of a
      scan     x     y     z  turns  placed from
      a        0     0     0      0  -
      b     4000     0  -500      1  a (amal:1)
      c     4000  1000  -500      1  b (amal:2)
      d     3000     0  -500      1  b (amal:3)
    frame of e
      scan  x  y  z  turns  placed from
      e     0  0  0      0  -
    loop closed by badr:1 misses by 50 mm
      c (badr:1) d (amal:3) b (amal:2) c
    """
}

test "says when a loop ends up facing the wrong way" {
  text = shown([link_entry(amal(1), "a", "b"), link_entry(amal(2), "a", "b", Offset { turns: 3 })])
  expect text.ends_with("misses by 0 mm and 1 quarter turn\n  a (amal:2) b (amal:1) a")
}

test "shows an empty journal" {
  expect shown([]) == "== amal: 0 scans in 0 unconnected groups, 0 loops over 10 mm"
}

// The code points whose bidirectional class is R or AL, in Unicode 17.
const right_to_left_codes = """
  590 5BE 5C0 5C3 5C6 5C8..5FF 608 60B 60D 61B..64A 66D..66F 671..6D5 6E5..6E6 6EE..6EF 6FA..710
  712..72F 74B..7A5 7B1..7EA 7F4..7F5 7FA..7FC 7FE..815 81A 824 828 82E..858 85C..88F 892..896
  8A0..8C9 200F FB1D FB1F..FB28 FB2A..FBC2 FBD3..FD3D FD50..FD8F FD92..FDC7 FDF0..FDFC FE70..FEFE
  10800..1091E 10920..10A00 10A04 10A07..10A0B 10A10..10A37 10A3B..10A3E 10A40..10AE4 10AE7..10B38
  10B40..10D23 10D28..10D2F 10D3A..10D3F 10D4A..10D68 10D6F..10E5F 10E7F..10EAA 10EAD..10ECF
  10ED9..10EF9 10F00..10F45 10F51..10F81 10F86..10FFF 1E800..1E8CF 1E8D7..1E943 1E94B..1EEEF
  1EEF2..1EFFF
  """

const right_to_left_runs = right_to_left_codes.words().map(word => parse_run(word))

fn parse_run(word: Str) -> (Int, Int) {
  ends = word.split_text("..").map(digits => Int(digits.parse_digits(16) else panic("it's in hex")))
  (ends[0], ends[ends.size - 1])
}

fn has_right_to_left(name: Str) -> Bool {
  name.chars.any(c => right_to_left_runs.any(((first, last)) => first <= Int(c) <= last))
}

fn scan_named(word: Str) -> Scan {
  var survey = Script()
  survey.add_line("laptops amal")
  survey.add_line("link amal {word} ! 0 0 0 0")
  [_, :link(_, measurement)] = survey.events else panic("that's a join and a link")
  measurement.from
}

// The scans are linked in a chain, so that their names are under "placed from" too.
fn expect_readable_table(words: [Text]) {
  scans = Set.of(words.map(word => scan_named(word)) + ["!"]).keys().sorted()
  links = List.filled_by(scans.size - 1, at => link_entry(amal(at + 1), scans[at], scans[at + 1]))
  text = shown(links)
  lines = text.lines()
  width = scans.map(scan => max(unicode.display_width(scan), 4)).max() else panic("there's a scan")
  for at in 1..scans.size {
    scan = scans[at]
    cell = if has_right_to_left(scan) { "\u{200e}{scan}\u{200e}" } else { "{scan}" }
    padding = " ".repeat(width - unicode.display_width(scan))
    expect lines[at + 3] == "  {cell}{padding}  0  0  0      0  {scans[at - 1]} (amal:{at})"
    expect scan_named(cell) == scan
  }
}

test "just the right-to-left names are marked, and any name can be copied into a script" {
  var words = List<Text>()
  for code in 0..0x20000 {  // Unicode has no right-to-left character beyond these.
    c = Char.of(u32(code)) else continue
    if c.is_space() { continue }
    words.push(scan_named("e{c}") catch _ { continue })  // script.tests checks which are refused.
  }

  expect words.size > 128_000
  for some_words in words.chunks(1000) { expect_readable_table(some_words) }
}

table Piece    | text: Str {
  latin        | "e"
  digit        | "2"
  dash         | "-"
  wide         | "\u{5893}"
  accent       | "\u{301}"
  arabic       | "\u{627}"
  hamza_above  | "\u{654}"
  arabic_digit | "\u{662}"
  hebrew       | "\u{5d0}"
}

type Spelling = List<Piece> where it.size > 0

test "the same goes for names that mix alphabets, digits and marks" (spellings: List<Spelling>) {
  expect_readable_table(spellings.map(pieces => pieces.map(piece => piece.text).join("")))
}
