// Holds one contact by radio, and counts what each of its two laptops gained and still lacks.
import ./radio {
  Contact, Laptops, Radio, Tally, Transmission, are_consistent, have_same_entries, keeps_journals,
  keeps_numbering,
}

// The laptop has `count` more saved entries than before the contact.
pub data Gain { laptop: Text, count: Int }

// The laptop doesn't have `count` of the other's saved entries.
pub data Shortfall { laptop: Text, count: Int }

// Both lists have the contact's first laptop first.
pub data Outcome { tally: Tally, gains: List<Gain>, shortfalls: List<Shortfall> }

// Each laptop that lacks some of the other's entries is listed with how many, so there are none if,
// and only if, the two have the same entries.
pub spec fn are_true_shortfalls(listed: [Shortfall], laptops: Laptops, contact: Contact) -> Bool {
  laptops.get(contact.first) is some(first)
    and laptops.get(contact.second) is some(second)
    and listed.is_empty() == have_same_entries(first, second)
    and tells_lack(listed, contact.first, first.journal.count_lacking(second.journal))
    and tells_lack(listed, contact.second, second.journal.count_lacking(first.journal))
}

spec fn tells_lack(listed: [Shortfall], name: Text, lacking: Int) -> Bool {
  if lacking == 0 {
    return every shortfall in listed { shortfall.laptop != name }
  }

  (any shortfall in listed { shortfall.laptop == name })
    and every shortfall in listed { shortfall.laptop != name or shortfall.count == lacking }
}

// Calls `observe` as each message is sent.
pub fn hold(
  edit network: Radio,
  edit laptops: Laptops,
  contact: Contact,
  observe: fn(Transmission),
) -> Outcome {
  proved require are_consistent(laptops)
  claim Radio.connect(contact: contact) returned _ and network.faults == old network.faults
  claim are_consistent(laptops)
  claim keeps_journals(laptops, old laptops) and keeps_numbering(laptops, old laptops)

  // What's lacking is counted once they've parted, and any crash has happened.
  claim are_true_shortfalls(result.shortfalls, laptops, contact)

  first_had = entry_count(laptops, contact.first)
  second_had = entry_count(laptops, contact.second)
  tally = network.connect(edit laptops, contact, observe)
  gains: List<Gain> = [
    Gain { laptop: contact.first, count: entry_count(laptops, contact.first) - first_had },
    Gain { laptop: contact.second, count: entry_count(laptops, contact.second) - second_had },
  ]
  Outcome { tally, gains, shortfalls: shortfalls(laptops, contact) }
}

fn entry_count(laptops: Laptops, name: Str) -> Int { laptops[name].journal.entries.size }

fn shortfalls(laptops: Laptops, contact: Contact) -> List<Shortfall> {
  proved require are_consistent(laptops)
  claim are_true_shortfalls(result, laptops, contact)

  first = laptops[contact.first].journal
  second = laptops[contact.second].journal
  in_both = first.count_shared(second)
  var found = List<Shortfall>()
  if second.entries.size > in_both {
    found.push(Shortfall { laptop: contact.first, count: second.entries.size - in_both })
  }

  if first.entries.size > in_both {
    found.push(Shortfall { laptop: contact.second, count: first.entries.size - in_both })
  }

  found
}
