// The simulated network. Two laptops come into range and take turns to send, until they have
// nothing more to say or the contact is cut short. A seed decides what goes wrong, so a run can be
// repeated.
import random
import ./laptop { Laptop, Message }

pub type Laptops = Map<Text, Laptop>
pub type Percent = Int where 0 <= it <= 100

// The chances of each fault. They're tried in this order, and a message suffers one at most.
pub data Faults { loss: Percent = 0, delay: Percent = 0, repeat: Percent = 0 }

pub data Contact {
  first: Text,
  second: Text,
  length: Size? = none,       // How many messages can be sent before they're out of range.
  lost: List<Int> = [],       // Messages to lose whatever the chances, counting from 1.
  crashing: List<Text> = [],  // Which of the two crash as it ends, before they can save.
} where first != second

// A delayed message, or the second copy of a repeated one, arrives once both laptops have stopped
// sending. It never does if the contact is cut short first.
pub type Fate = delivered | lost | delayed | repeated

pub data Transmission { number: Size, sender: Str, message: read Message, fate: Fate }

pub type Radio { pub faults: Faults = Faults {}, rng: random.Rng }

pub fn Radio.new(seed: Int) -> Radio { Radio { rng: random.new(seed) } }

// The messages that one laptop has yet to send, and those that it has sent that are running late.
type Station { name: Text, outbox: Deque<Message> = Deque(), late: List<Message> = [] }

fn Station.hear(edit self, edit laptops: Laptops, message: Message) {
  for reply in laptops[@name].receive(message) { @outbox.push_back(reply) }
}

// Runs a whole contact, and calls `observe` as each message is sent.
pub fn Radio.connect(
  edit self,
  edit laptops: Laptops,
  contact: Contact,
  observe: fn(Transmission),
) {
  var sender = Station { name: contact.first }, receiver = Station { name: contact.second }
  for name in [contact.first, contact.second] { laptops[name].begin_contact() }

  var sent: Size = 0
  while contact.length != sent {
    message = @next_message(edit laptops, edit sender, edit receiver) else break
    sent += 1
    fate: Fate = if contact.lost.has(sent) { :lost } else { @draw_fate() }
    observe(Transmission { number: sent, sender: sender.name, message, fate })
    if fate is :delivered | :repeated { receiver.hear(edit laptops, message) }
    if fate is :delayed | :repeated { sender.late.push(message) }
    swap(edit sender, edit receiver)
  }

  for name in [contact.first, contact.second] {
    if contact.crashing.has(name) { laptops[name].crash() } else { laptops[name].end_contact() }
  }
}

// Swaps the two stations if only the receiver has something to send. Returns none if neither has.
fn Radio.next_message(
  edit self,
  edit laptops: Laptops,
  edit sender: Station,
  edit receiver: Station,
) -> Message? {
  if is_quiet(sender, receiver) {
    @deliver_late(edit laptops, edit sender, edit receiver)
    @deliver_late(edit laptops, edit receiver, edit sender)
  }

  if is_quiet(sender, receiver) {
    sender.notice_quiet(edit laptops)
    receiver.notice_quiet(edit laptops)
  }

  if sender.outbox.is_empty() { swap(edit sender, edit receiver) }
  sender.outbox.pop_front()
}

fn is_quiet(a: Station, b: Station) -> Bool { a.outbox.is_empty() and b.outbox.is_empty() }

fn Station.notice_quiet(edit self, edit laptops: Laptops) {
  if laptops[@name].on_quiet() is some(message) { @outbox.push_back(message) }
}

fn Radio.deliver_late(edit self, edit laptops: Laptops, edit from: Station, edit to: Station) {
  @rng.shuffle(edit from.late)
  for message in from.late { to.hear(edit laptops, message) }
  from.late.clear()
}

fn Radio.draw_fate(edit self) -> Fate {
  if @rng.below(100) < @faults.loss { return :lost }
  if @rng.below(100) < @faults.delay { return :delayed }
  if @rng.below(100) < @faults.repeat { return :repeated }
  :delivered
}
