// A sync, in which all the laptops meet by cable. It's a series of contacts that nothing disturbs.
import ./radio {
  Contact, Laptops, Radio, are_consistent, have_same_entries, keeps_journals, keeps_numbering,
}

pub spec fn all_have_same_entries(laptops: Laptops) -> Bool {
  every _, a in laptops {
    every _, b in laptops { have_same_entries(a, b) }
  }
}

// The first laptop collects every entry on its first round, and hands them out on its second.
pub fn sync(edit laptops: Laptops) {
  proved require are_consistent(laptops)
  claim all_have_same_entries(laptops) and are_consistent(laptops)
  claim keeps_journals(laptops, old laptops) and keeps_numbering(laptops, old laptops)

  names = laptops.keys()
  first = names.first() else return
  for at, second in names[1..] {
    invariant every name: Text { laptops.has(name) == names.has(name) }
    invariant keeps_journals(laptops, old laptops) and keeps_numbering(laptops, old laptops)
    invariant every name in names[..at + 1] {
      laptops[first].journal.includes(laptops[name].journal)
    }

    connect(edit laptops, Contact { first, second })
  }

  spec pooled = laptops[first].journal
  for at, second in names[1..] {
    invariant every name: Text { laptops.has(name) == names.has(name) }
    invariant keeps_journals(laptops, old laptops) and keeps_numbering(laptops, old laptops)
    invariant every name in names { pooled.includes(laptops[name].journal) }
    invariant every name in names[..at + 1] { laptops[name].journal.includes(pooled) }

    connect(edit laptops, Contact { first, second })
  }
}

fn connect(edit laptops: Laptops, contact: Contact) {
  proved require are_consistent(laptops)

  var cable = Radio(0)  // A new Radio has no faults, so its seed decides nothing.
  _ = cable.connect(edit laptops, contact, _ => {})
}
