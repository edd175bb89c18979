import ./samples { Team, along, amal, badr, link_entry, pick_link }

test "a crash keeps what was recorded, and the numbering carries on" {
  var laptop = Laptop("amal")
  first = laptop.record(along(1))
  laptop.crash()
  second = laptop.record(along(2))
  expect first == amal(1) and second == amal(2)
  expect laptop.journal.standing_links().size == 2
}

test "a crash loses only what came since the radio was last quiet" {
  var laptop = Laptop("amal")
  _ = laptop.receive(:entry(link_entry(badr(1), "a", "b")))
  _ = laptop.on_quiet()
  _ = laptop.receive(:entry(link_entry(badr(2), "a", "b")))
  laptop.crash()
  laptop.end_contact()
  expect laptop.journal.entries.keys() == [badr(1)]
}

test "only a link that it has can be retracted" {
  var laptop = Laptop("amal")
  expect laptop.retract(amal(1)) fails UnknownLink {}
  link = laptop.record(along(1))
  retraction = laptop.retract(link)
  expect laptop.retract(retraction) fails UnknownLink {}
  expect laptop.journal.standing_links().is_empty()
}

fn count_unanswered_tries(take laptop: Laptop) -> Int {
  var tries = 0
  while laptop.on_quiet() is not none { tries += 1 }
  tries
}

test "it asks until it's up to date, or has had no answer five times in a row" {
  var laptop = Laptop("amal")
  laptop.begin_contact()
  _ = laptop.on_quiet()
  expect count_unanswered_tries(laptop) == 4
  _ = laptop.receive(:entry(link_entry(badr(1), "a", "b")))
  expect count_unanswered_tries(laptop) == 5
  _ = laptop.receive(:up_to_date)
  expect count_unanswered_tries(laptop) == 0
}

type Step =
  | record(x: i32)
  | retract(choice: u8)
  | ask(peer: Team)
  | hear(age: u8)
  | end_contact
  | crash

fn ask(edit laptops: [Laptop], asker: Team, peer: Team) -> List<Message> {
  laptops[Int(asker)].begin_contact()
  summary = laptops[Int(asker)].on_quiet() else panic("a contact begins with a summary")
  replies = laptops[Int(peer)].receive(summary)
  [summary] + replies
}

// This network is worse than the simulated one. All three laptops talk at once, and any message
// ever sent can reach any of them, at any later time, any number of times or never.
test "whatever the network does, laptops end up with exactly what was recorded" (
  steps: List<(Team, Step)>,
) {
  var laptops = Team.all.map(team => Laptop(team.name))
  var sent = List<Message>(), recorded = Map<EntryId, Content>()
  for (team, step) in steps {
    at = Int(team)
    match step {
      :record(x) => {
        replaced = recorded.put(laptops[at].record(along(x)), :link(along(x)))
        expect replaced is none
      }
      :retract(choice) => {
        link = pick_link(laptops[at].journal, choice) else continue
        replaced = recorded.put(laptops[at].retract(link), :retraction(link))
        expect replaced is none
      }
      :ask(peer) => sent.append(ask(edit laptops, team, peer))
      :hear(age) => if not sent.is_empty() {
        sent.append(laptops[at].receive(sent[sent.size - 1 - Int(age) % sent.size]))
      }
      :end_contact => laptops[at].end_contact()
      :crash => laptops[at].crash()
    }

    expect laptops[at].journal.entries.all((id, content) => recorded.get(id) == content)
  }

  for team in Team.all {
    for peer in Team.all {
      for message in ask(edit laptops, team, peer) { _ = laptops[Int(team)].receive(message) }
      laptops[Int(team)].end_contact()
    }

    expect laptops[Int(team)].journal.entries == recorded
  }
}
