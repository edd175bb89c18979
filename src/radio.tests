import ./geometry { Offset }
import ./journal { Measurement }
import ./samples { amal, badr }

const full_contact = Contact { first: "amal", second: "badr" }

fn laptops_with(amal_links: Int, badr_links: Int) -> Laptops {
  var laptops = Laptops()
  for (name, links) in [("amal", amal_links), ("badr", badr_links)] {
    laptops[name] = Laptop(name)
    for at in 0..links {
      _ = laptops[name].record(Measurement { from: name, to: "scan{at}", offset: Offset {} })
    }
  }

  laptops
}

// Returns who sent each message, and what became of it.
fn meet(
  edit laptops: Laptops,
  contact: Contact,
  faults: Faults = Faults {},
  seed: Int = 1,
) -> List<(Text, Fate)> {
  var radio = Radio(seed), log = List<(Text, Fate)>()
  radio.faults = faults
  radio.connect(edit laptops, contact, sent => log.push((sent.sender, sent.fate)))
  log
}

fn held(laptops: Laptops) -> List<Int> {
  laptops.map((_, each_one) => Int(each_one.journal.entries.size))
}

type Few = Int where 0 <= it <= 20

test "a full contact that loses nothing leaves both with everything" (
  a: Few,
  b: Few,
  delay: Percent,
  repeat: Percent,
  seed: u8,
) {
  var laptops = laptops_with(a, b)
  _ = meet(edit laptops, full_contact, Faults { delay, repeat }, seed)
  expect held(laptops) == [a + b, a + b]
  expect laptops["amal"].journal.entries == laptops["badr"].journal.entries
}

test "a brief contact is shared fairly, and the next one carries on from it" {
  var laptops = laptops_with(10, 10)
  log = meet(edit laptops, Contact { ..full_contact, length: 6 })
  expect log.map(sent => copy sent.0) == ["amal", "badr", "amal", "badr", "amal", "badr"]
  expect held(laptops) == [12, 12]
  _ = meet(edit laptops, Contact { ..full_contact, length: 6 })
  expect held(laptops) == [14, 14]
}

test "a lost entry leaves a gap, which is filled if there's time" {
  var hurried = laptops_with(3, 0), patient = laptops_with(3, 0)
  _ = meet(edit hurried, Contact { ..full_contact, lost: [3], length: 6 })
  expect hurried["badr"].journal.entries.keys() == [amal(2), amal(3)]
  _ = meet(edit patient, Contact { ..full_contact, lost: [3] })
  expect patient["badr"].journal.entries.keys() == [amal(2), amal(3), amal(1)]
}

test "a full contact recovers from the loss of any two messages" {
  var laptops = laptops_with(2, 2)
  _ = meet(edit laptops, Contact { ..full_contact, lost: [each(1..12), each(1..16)] })
  expect held(laptops) == [4, 4]
}

test "a laptop that crashes loses what it hadn't saved, and gets it again next time" {
  var laptops = laptops_with(1, 1)
  _ = meet(edit laptops, Contact { ..full_contact, length: 4, crashing: ["badr"] })
  expect laptops["amal"].journal.entries.keys() == [amal(1), badr(1)]
  expect laptops["badr"].journal.entries.keys() == [badr(1)]
  _ = meet(edit laptops, full_contact)
  expect held(laptops) == [2, 2]
}

test "both give up if every message is lost" {
  var laptops = laptops_with(3, 1)
  log = meet(edit laptops, full_contact, Faults { loss: 100 })
  expect log.size == 10 and log.all(sent => sent.1 == :lost)
  expect held(laptops) == [3, 1]
}

test "enough brief, faulty contacts carry everything across" (seed: u16) {
  var laptops = laptops_with(8, 8)
  for round in 0..200 {
    contact = Contact {
      ..full_contact,
      length: 7,
      crashing: if round % 3 == 0 { ["amal"] } else { [] },
    }

    _ = meet(
      edit laptops,
      contact,
      Faults { loss: 30, delay: 20, repeat: 20 },
      Int(seed) * 200 + round,
    )
  }

  expect held(laptops) == [16, 16]
}
