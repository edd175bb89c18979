import ./geometry { Offset }
import ./journal { Measurement }
import ./samples { ContactLength, Team, along, amal, badr, carla, pick_link }

const full_contact = Contact { first: "amal", second: "badr" }

fn laptops_with(amal_links: Int, badr_links: Int) -> Laptops {
  var laptops = Laptops()
  for (name, links) in [("amal", amal_links), ("badr", badr_links)] {
    laptops[name] = Laptop(name)
    for at in 0..links {
      _ = laptops[name].record(Measurement { from: name, to: "scan{at}", offset: Offset {} })
    }
  }

  laptops
}

// Between contacts, nothing is unsaved, and each entry is in its author's journal.
fn could_occur(laptops: Laptops) -> Bool {
  laptops.all(
    (name, laptop) => laptop.name == name
      and laptop.unsaved.is_empty()
      and laptop.journal.entries.all(
        (id, content) => laptops.get(id.author) is some(author)
          and author.journal.entries.get(id) == content
      )
  )
}

// Returns who sent each message, and what became of it.
fn meet(
  edit laptops: Laptops,
  contact: Contact,
  faults: Faults = Faults {},
  seed: Int = 1,
) -> List<(Text, Fate)> {
  require could_occur(laptops)

  var radio = Radio(seed), log = List<(Text, Fate)>()
  radio.faults = faults
  tally = radio.connect(edit laptops, contact, sent => log.push((sent.sender, sent.fate)))
  expect tally == Tally { sent: log.size, lost: log.count(sent => sent.1 == :lost) }
  log
}

fn held(laptops: Laptops) -> List<Int> {
  laptops.map((_, each_one) => Int(each_one.journal.entries.size))
}

type LinkCount = Int where 0 <= it <= 20

test "a full contact that loses nothing leaves both with everything" (
  a: LinkCount,
  b: LinkCount,
  delay: Percent,
  repeat: Percent,
  seed: u8,
) {
  var laptops = laptops_with(a, b)
  _ = meet(edit laptops, full_contact, Faults { delay, repeat }, seed)
  expect held(laptops) == [a + b, a + b]
  expect laptops["amal"].journal.entries == laptops["badr"].journal.entries
}

type Step =
  | record(x: i32)
  | retract(choice: u8)
  | brush_past(peer: Team, ContactLength, Faults, crashes: Bool)

// Brief, faulty contacts leave gaps, second-hand entries and retractions without their links.
fn laptops_after(steps: [(Team, Step)], seed: Int) -> Laptops {
  var laptops = Map.of(Team.all, team => ("{team.name}", Laptop(team.name)))
  for at, (team, step) in steps {
    match step {
      :record(x) => _ = laptops[team.name].record(along(x))
      :retract(choice) => if pick_link(laptops[team.name].journal, choice) is some(link) {
        _ = laptops[team.name].retract(link)
      }
      :brush_past(peer, length, faults, crashes) => if peer != team {
        crashing: List<Text> = if crashes { [team.name] } else { [] }
        contact = Contact { first: team.name, second: peer.name, length, crashing }
        _ = meet(edit laptops, contact, faults, seed + at)
      }
    }
  }

  laptops
}

fn expect_full_exchange(take laptops: Laptops, contact: Contact, faults: Faults, seed: Int) {
  bystander = copy laptops["carla"].journal
  var pooled = copy laptops["amal"].journal.entries
  for id, content in laptops["badr"].journal.entries { pooled[id] = content }
  _ = meet(edit laptops, contact, faults, seed)
  expect laptops["amal"].journal.entries == pooled and laptops["badr"].journal.entries == pooled
  expect laptops["carla"].journal.entries == bystander.entries
}

test "whatever came before, a full contact that loses nothing pools both journals" (
  steps: List<(Team, Step)>,
  delay: Percent,
  repeat: Percent,
  seed: u8,
) {
  contact =
    each(full_contact, Contact { first: "badr", second: "amal", crashing: ["amal", "badr"] })
  expect_full_exchange(laptops_after(steps, seed), contact, Faults { delay, repeat }, seed)
}

test "a full contact fills gaps, and passes on a third laptop's links and retractions" {
  var laptops = laptops_after([(:carla, :record(1)), (:carla, :record(2)), (:carla, :record(3))], 1)
  _ = meet(edit laptops, Contact { first: "carla", second: "amal", lost: [3], length: 6 })
  _ = laptops["carla"].retract(carla(2))
  _ = meet(edit laptops, Contact { first: "carla", second: "badr", length: 5 })
  expect laptops["amal"].journal.entries.keys() == [carla(2), carla(3)]
  expect laptops["badr"].journal.entries.keys() == [carla(4), carla(1)]
  expect_full_exchange(
    laptops,
    full_contact,
    Faults { delay: each(0, 50, 100), repeat: each(0, 100) },
    1,
  )
}

test "a brief contact is shared fairly, and the next one carries on from it" {
  var laptops = laptops_with(10, 10)
  log = meet(edit laptops, Contact { ..full_contact, length: 6 })
  expect log.map(sent => copy sent.0) == ["amal", "badr", "amal", "badr", "amal", "badr"]
  expect held(laptops) == [12, 12]
  _ = meet(edit laptops, Contact { ..full_contact, length: 6 })
  expect held(laptops) == [14, 14]
}

test "a lost entry leaves a gap, which is filled if there's time" {
  var hurried = laptops_with(3, 0), patient = laptops_with(3, 0)
  _ = meet(edit hurried, Contact { ..full_contact, lost: [3], length: 6 })
  expect hurried["badr"].journal.entries.keys() == [amal(2), amal(3)]
  _ = meet(edit patient, Contact { ..full_contact, lost: [3] })
  expect patient["badr"].journal.entries.keys() == [amal(2), amal(3), amal(1)]
}

test "a full contact recovers from the loss of any two messages" {
  var laptops = laptops_with(2, 2)
  _ = meet(edit laptops, Contact { ..full_contact, lost: [each(1..12), each(1..16)] })
  expect held(laptops) == [4, 4]
}

test "a laptop that crashes loses what it hadn't saved, and gets it again next time" {
  var laptops = laptops_with(1, 1)
  _ = meet(edit laptops, Contact { ..full_contact, length: 4, crashing: ["badr"] })
  expect laptops["amal"].journal.entries.keys() == [amal(1), badr(1)]
  expect laptops["badr"].journal.entries.keys() == [badr(1)]
  _ = meet(edit laptops, full_contact)
  expect held(laptops) == [2, 2]
}

test "both give up if every message is lost" {
  var laptops = laptops_with(3, 1)
  log = meet(edit laptops, full_contact, Faults { loss: 100 })
  expect log.size == 10 and log.all(sent => sent.1 == :lost)
  expect held(laptops) == [3, 1]
}

test "each fault's chance applies to the messages that the faults before it spared" {
  var laptops = laptops_with(4000, 4000)
  faults = Faults { loss: 20, delay: 50, repeat: 25 }
  log = meet(edit laptops, Contact { ..full_contact, length: 4000 }, faults)
  for (fate, percent) in [(Fate.lost, 20), (:delayed, 40), (:repeated, 10), (:delivered, 30)] {
    // The margin is at least three standard deviations.
    expect (log.count(sent => sent.1 == fate) - percent * 40).abs() <= 100
  }
}

test "enough brief, faulty contacts carry everything across" (seed: u16) {
  var laptops = laptops_with(8, 8)
  for round in 0..200 {
    contact = Contact {
      ..full_contact,
      length: 7,
      crashing: if round % 3 == 0 { ["amal"] } else { [] },
    }

    _ = meet(
      edit laptops,
      contact,
      Faults { loss: 30, delay: 20, repeat: 20 },
      Int(seed) * 200 + round,
    )
  }

  expect held(laptops) == [16, 16]
}
