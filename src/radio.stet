// The simulated network. Two laptops come into range and take turns to send, until they have
// nothing more to say or the contact is cut short. A seed decides what goes wrong, so a run can be
// repeated.
part proofs/radio

import random
import ./journal { Entry, EntryId, Journal }
import ./laptop { Laptop, Message }

pub type Laptops = Map<Text, Laptop>
pub type Percent = Int where 0 <= it <= 100

// The chances of each fault. They're tried in this order, and a message suffers one at most.
pub data Faults { loss: Percent = 0, delay: Percent = 0, repeat: Percent = 0 }

pub data Contact {
  first: Text,
  second: Text,
  length: Size? = none,       // How many messages can be sent before they're out of range.
  lost: List<Int> = [],       // Messages to lose whatever the chances, counting from 1.
  crashing: List<Text> = [],  // Which of the two crash as it ends, before they can save.
} where first != second

// A delayed message, or the second copy of a repeated one, arrives once both laptops have stopped
// sending. It never does if the contact is cut short first.
pub type Fate = delivered | lost | delayed | repeated

pub data Transmission { number: Size, sender: Str, message: read Message, fate: Fate }

pub type Radio { pub faults: Faults = Faults {}, rng: random.Rng }

pub fn Radio.new(seed: Int) -> Radio { Radio { rng: random.new(seed) } }

// How many messages were sent in a contact, and how many of those were lost.
pub data Tally { sent: Size = 0, lost: Size = 0 }

// A laptop in a contact, with the messages that it has yet to send, and those that it has sent that
// are running late.
type Station { laptop: Laptop, outbox: Deque<Message> = Deque(), late: List<Message> = [] }

// Every entry that any laptop has is in its author's journal too, with the same content. So no two
// entries anywhere have one id.
pub spec fn are_consistent(laptops: Laptops) -> Bool {
  every name, laptop in laptops {
    laptop.name == name
      and laptop.unsaved.is_empty()
      and every id, content in laptop.journal.entries {
        laptops.get(id.author) is some(author) and author.journal.entries.get(id) == content
      }
  }
}

// The laptop has lost nothing since `earlier`, and has gained only what the peer had.
pub spec fn has_learned_from(laptop: Laptop, earlier: Laptop, peer: Laptop) -> Bool {
  laptop.name == earlier.name
    and laptop.authored == earlier.authored
    and laptop.journal.includes(earlier.journal)
    and every id, content in laptop.journal.entries {
      earlier.journal.entries.get(id) == content or peer.journal.entries.get(id) == content
    }
}

pub spec fn have_same_entries(a: Laptop, b: Laptop) -> Bool {
  a.journal.includes(b.journal) and b.journal.includes(a.journal)
}

// No laptop has lost or changed an entry that it had saved in `earlier`.
pub spec fn keeps_journals(laptops: Laptops, earlier: Laptops) -> Bool {
  every name, laptop in earlier {
    laptops.get(name) is some(later) and later.journal.includes(laptop.journal)
  }
}

// They're the same laptops, and none has given out an id since `earlier`.
pub spec fn keeps_numbering(laptops: Laptops, earlier: Laptops) -> Bool {
  every name: Text { laptops.get(name)?.authored == earlier.get(name)?.authored }
}

// Runs a whole contact, and calls `observe` as each message is sent.
pub fn Radio.connect(
  edit self,
  edit laptops: Laptops,
  contact: Contact,
  observe: fn(Transmission),
) -> Tally {
  require laptops.has(contact.first) and laptops.has(contact.second)
  proved require are_consistent(laptops)
  claim are_consistent(laptops)

  // Whatever goes wrong, the two only gain each other's entries, and no other laptop changes.
  claim laptops.has(contact.first) and laptops.has(contact.second)
  claim has_learned_from(
    laptops[contact.first],
    (old laptops)[contact.first],
    (old laptops)[contact.second],
  )
  claim has_learned_from(
    laptops[contact.second],
    (old laptops)[contact.second],
    (old laptops)[contact.first],
  )
  claim every name: Text {
    name == contact.first
      or name == contact.second
      or identical(laptops.get(name), (old laptops).get(name))
  }

  // If it isn't cut short and nothing is lost, they end up with the same entries, even if messages
  // are late or repeated, or a laptop crashes as they part.
  claim if result.lost == 0 and contact.length != result.sent {
    have_same_entries(laptops[contact.first], laptops[contact.second])
  }

  // Even if it's cut short, a laptop that doesn't crash saves what it has received.
  claim before Laptop.crash(laptop) { contact.crashing.has(laptop.name) }
  claim every name in [contact.first, contact.second] {
    contact.crashing.has(name)
      or any Laptop.end_contact(parting) returned _ {
        parting.name == name and laptops[name].has_saved(parting)
      }
  }

  claim @faults == old @faults
  claim if @faults.loss == 0 and contact.lost.is_empty() { result.lost == 0 }

  var first = take_out(edit laptops, contact.first), second = take_out(edit laptops, contact.second)
  tally = @exchange(edit first, edit second, contact, observe)
  put_back(edit laptops, first.laptop, contact)
  put_back(edit laptops, second.laptop, contact)
  proof stay_consistent(old laptops, laptops, contact.first, contact.second)
  tally
}

// A blank laptop keeps its place in the order until it's put back.
fn take_out(edit laptops: Laptops, name: Str) -> Station {
  var laptop = replace(edit laptops[name], Laptop(name))
  laptop.begin_contact()
  Station { laptop }
}

fn put_back(edit laptops: Laptops, take laptop: Laptop, contact: Contact) {
  name = copy laptop.name
  if contact.crashing.has(name) { laptop.crash() } else { laptop.end_contact() }
  laptops[name] = laptop
}

fn Radio.exchange(
  edit self,
  edit first: Station,
  edit second: Station,
  contact: Contact,
  observe: fn(Transmission),
) -> Tally {
  proved require are_sound(first, second) and are_starting(first, second)
  claim are_sound(first, second)
  claim has_learned_from(first.laptop, old first.laptop, old second.laptop)
  claim has_learned_from(second.laptop, old second.laptop, old first.laptop)
  claim if result.lost == 0 and contact.length != result.sent {
    have_same_entries(first.laptop, second.laptop)
  }

  claim @faults == old @faults
  claim if @faults.loss == 0 and contact.lost.is_empty() { result.lost == 0 }

  var tally = Tally {}, is_firsts_turn = true
  while contact.length != tally.sent {
    invariant are_sound(first, second)
    invariant has_learned_from(first.laptop, old first.laptop, old second.laptop)
    invariant has_learned_from(second.laptop, old second.laptop, old first.laptop)
    invariant tally.lost > 0 or are_starting(first, second) or are_catching_up(first, second)
    invariant @faults == old @faults
    invariant if @faults.loss == 0 and contact.lost.is_empty() { tally.lost == 0 }

    if is_firsts_turn {
      @break_silence(edit first, edit second)
    } else {
      @break_silence(edit second, edit first)
    }

    if is_quiet(first, second) { break }

    // A laptop with nothing to send misses its turn.
    first_sends = not first.outbox.is_empty() and (is_firsts_turn or second.outbox.is_empty())
    tally.sent += 1
    fate: Fate = if contact.lost.has(tally.sent) { :lost } else { @draw_fate() }
    if fate is :lost { tally.lost += 1 }
    sender = if first_sends { first } else { second }
    observe(Transmission {
      number: tally.sent,
      sender: sender.laptop.name,
      message: sender.outbox[0],
      fate,
    })

    if first_sends {
      send_next(edit first, edit second, fate)
    } else {
      send_next(edit second, edit first, fate)
    }

    is_firsts_turn = not first_sends
  }

  tally
}

fn send_next(edit from: Station, edit to: Station, fate: Fate) {
  proved require are_sound(from, to)
  claim are_sound(from, to)
  claim identical(from.laptop, old from.laptop) and to.has_only_listened(old to)
  claim if fate is not :lost and are_catching_up(old from, old to) { are_catching_up(from, to) }

  message = from.outbox.pop_front() else panic("only a laptop with something to send gets a turn")
  if fate is :delivered | :repeated { to.hear(message) }
  if fate is :delayed | :repeated { from.late.push(message) }
}

fn Station.hear(edit self, message: Message) {
  proved require @is_truthful()
  proved require if message is :entry(entry) {
    entry.id.author != @laptop.name or @laptop.holds(entry)
  }

  claim @is_truthful() and @has_only_listened(old self) and @has_heard(message)
  claim every entry in @laptop.unsaved {
    (old @laptop.unsaved).has(entry) or (message is :entry(sent) and sent == entry)
  }

  replies = @laptop.receive(message)
  for at, reply in replies {
    invariant identical(@outbox.items(), old @outbox.items() + replies[..at])

    @outbox.push_back(reply)
  }
}

// Once neither has anything to send, late messages arrive. If that leaves the radio quiet, both
// laptops notice.
fn Radio.break_silence(edit self, edit a: Station, edit b: Station) {
  proved require are_sound(a, b)
  claim are_sound(a, b) and @faults == old @faults
  claim has_learned_from(a.laptop, old a.laptop, old b.laptop)
  claim has_learned_from(b.laptop, old b.laptop, old a.laptop)
  claim if are_starting(old a, old b) or are_catching_up(old a, old b) { are_catching_up(a, b) }
  claim if is_quiet(a, b) { have_finished(a, b) }

  if is_quiet(a, b) {
    @deliver_late(edit a, edit b)
    @deliver_late(edit b, edit a)
  }

  if is_quiet(a, b) { notice_quiet(edit a, edit b) }
}

fn notice_quiet(edit a: Station, edit b: Station) {
  proved require are_sound(a, b) and a.is_idle() and b.is_idle()
  claim are_sound(a, b)
  claim has_learned_from(a.laptop, old a.laptop, old b.laptop)
  claim has_learned_from(b.laptop, old b.laptop, old a.laptop)
  claim if are_starting(old a, old b) or are_catching_up(old a, old b) { are_catching_up(a, b) }
  claim if is_quiet(a, b) { have_finished(a, b) }

  a.notice_quiet()
  b.notice_quiet()
}

fn is_quiet(a: Station, b: Station) -> Bool { a.outbox.is_empty() and b.outbox.is_empty() }

fn Station.notice_quiet(edit self) {
  proved require @is_idle()
  claim @is_truthful() and @late.is_empty() and @laptop.has_saved(old @laptop)
  claim @laptop.name == old @laptop.name and @laptop.journal.includes(old @laptop.journal)
  claim if (old @laptop).is_asking() { @has_summary_on_its_way() }

  if @laptop.on_quiet() is some(message) { @outbox.push_back(message) }
}

fn Radio.deliver_late(edit self, edit from: Station, edit to: Station) {
  proved require are_sound(from, to)
  claim are_sound(from, to) and @faults == old @faults
  claim identical(from.laptop, old from.laptop) and to.has_only_listened(old to)
  claim from.late.is_empty()
  claim if (old from.late).is_empty() { identical(to, old to) }
  claim identical(from.outbox, old from.outbox)
  claim if are_catching_up(old from, old to) { are_catching_up(from, to) }

  @rng.shuffle(edit from.late)
  for at, message in from.late {
    invariant every heard in from.late[..at] { to.has_heard(heard) }

    to.hear(message)
  }

  from.late.clear()
}

fn Radio.draw_fate(edit self) -> Fate {
  if @rng.below(100) < @faults.loss { return :lost }
  if @rng.below(100) < @faults.delay { return :delayed }
  if @rng.below(100) < @faults.repeat { return :repeated }
  :delivered
}
