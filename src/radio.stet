// The simulated network. Two laptops come into range and take turns to send, until they have
// nothing more to say or the contact is cut short. A seed decides what goes wrong, so a run can be
// repeated.
import random
import ./laptop { Laptop, Message }

pub type Laptops = Map<Text, Laptop>
pub type Percent = Int where 0 <= it <= 100

// The chances of each fault. They're tried in this order, and a message suffers one at most.
pub data Faults { loss: Percent = 0, delay: Percent = 0, repeat: Percent = 0 }

pub data Contact {
  first: Text,
  second: Text,
  length: Size? = none,       // How many messages can be sent before they're out of range.
  lost: List<Int> = [],       // Messages to lose whatever the chances, counting from 1.
  crashing: List<Text> = [],  // Which of the two crash as it ends, before they can save.
} where first != second

// A delayed message, or the second copy of a repeated one, arrives once both laptops have stopped
// sending. It never does if the contact is cut short first.
pub type Fate = delivered | lost | delayed | repeated

pub data Transmission { number: Size, sender: Str, message: read Message, fate: Fate }

pub type Radio { pub faults: Faults = Faults {}, rng: random.Rng }

pub fn Radio.new(seed: Int) -> Radio { Radio { rng: random.new(seed) } }

// How many messages were sent in a contact, and how many of those were lost.
pub data Tally { sent: Size = 0, lost: Size = 0 }

// A laptop in a contact, with the messages that it has yet to send, and those that it has sent that
// are running late.
type Station { laptop: Laptop, outbox: Deque<Message> = Deque(), late: List<Message> = [] }

// Runs a whole contact, and calls `observe` as each message is sent.
pub fn Radio.connect(
  edit self,
  edit laptops: Laptops,
  contact: Contact,
  observe: fn(Transmission),
) -> Tally {
  var first = take_out(edit laptops, contact.first), second = take_out(edit laptops, contact.second)
  tally = @exchange(edit first, edit second, contact, observe)
  put_back(edit laptops, first.laptop, contact)
  put_back(edit laptops, second.laptop, contact)
  tally
}

// A blank laptop keeps its place in the order until it's put back.
fn take_out(edit laptops: Laptops, name: Str) -> Station {
  var laptop = replace(edit laptops[name], Laptop(name))
  laptop.begin_contact()
  Station { laptop }
}

fn put_back(edit laptops: Laptops, take laptop: Laptop, contact: Contact) {
  name = copy laptop.name
  if contact.crashing.has(name) { laptop.crash() } else { laptop.end_contact() }
  laptops[name] = laptop
}

fn Radio.exchange(
  edit self,
  edit first: Station,
  edit second: Station,
  contact: Contact,
  observe: fn(Transmission),
) -> Tally {
  var tally = Tally {}, is_firsts_turn = true
  while contact.length != tally.sent {
    if is_firsts_turn {
      @break_silence(edit first, edit second)
    } else {
      @break_silence(edit second, edit first)
    }

    if is_quiet(first, second) { break }

    // A laptop with nothing to send misses its turn.
    first_sends = not first.outbox.is_empty() and (is_firsts_turn or second.outbox.is_empty())
    tally.sent += 1
    fate: Fate = if contact.lost.has(tally.sent) { :lost } else { @draw_fate() }
    if fate is :lost { tally.lost += 1 }
    sender = if first_sends { first } else { second }
    observe(Transmission {
      number: tally.sent,
      sender: sender.laptop.name,
      message: sender.outbox[0],
      fate,
    })

    if first_sends {
      send_next(edit first, edit second, fate)
    } else {
      send_next(edit second, edit first, fate)
    }

    is_firsts_turn = not first_sends
  }

  tally
}

fn send_next(edit from: Station, edit to: Station, fate: Fate) {
  message = from.outbox.pop_front() else panic("only a laptop with something to send gets a turn")
  if fate is :delivered | :repeated { to.hear(message) }
  if fate is :delayed | :repeated { from.late.push(message) }
}

fn Station.hear(edit self, message: Message) {
  for reply in @laptop.receive(message) { @outbox.push_back(reply) }
}

// Once neither has anything to send, late messages arrive. If that leaves the radio quiet, both
// laptops notice.
fn Radio.break_silence(edit self, edit a: Station, edit b: Station) {
  if is_quiet(a, b) {
    @deliver_late(edit a, edit b)
    @deliver_late(edit b, edit a)
  }

  if is_quiet(a, b) {
    a.notice_quiet()
    b.notice_quiet()
  }
}

fn is_quiet(a: Station, b: Station) -> Bool { a.outbox.is_empty() and b.outbox.is_empty() }

fn Station.notice_quiet(edit self) {
  if @laptop.on_quiet() is some(message) { @outbox.push_back(message) }
}

fn Radio.deliver_late(edit self, edit from: Station, edit to: Station) {
  @rng.shuffle(edit from.late)
  for message in from.late { to.hear(message) }
  from.late.clear()
}

fn Radio.draw_fate(edit self) -> Fate {
  if @rng.below(100) < @faults.loss { return :lost }
  if @rng.below(100) < @faults.delay { return :delayed }
  if @rng.below(100) < @faults.repeat { return :repeated }
  :delivered
}
