// Makes up a tomb, and writes the script of a survey of it, with noisy measurements, mistakes,
// brief contacts and crashes. The script can be read and edited before it's played.
import cli
import random
import ./geometry { Offset, Pose }
import ./journal { EntryId }
import ./radio { Percent }

pub type Count = Int where it >= 1

pub data Plan {
  seed: Int = 1,           // decides the tomb and the events
  laptops: Count = 3,      // how many laptops there are
  scans: Count = 12,       // how many scans they take after the entrance
  noise: u8 = 2,           // the most that a good link is off along each axis
  mistakes: Percent = 10,  // the chance that a link is badly wrong
}

pub Plan is cli.Cli { noise as "--noise MM", mistakes as "--mistakes PERCENT" }

// These are chances for each scan, contact or mistake.
const loop_chance = 0.4
const contact_chance = 0.5
const crash_chance = 0.2
const correction_chance = 0.5

// A scan's true pose, and the scan that the team came from. The entrance is its own parent.
data Site { pose: Pose, parent: Int }
data Mistake { id: EntryId, from: Int, to: Int }

type Expedition {
  plan: Plan,
  rng: random.Rng,
  sites: List<Site> = [Site { pose: Pose {}, parent: 0 }],
  entries_by_laptop: Map<Text, Int> = Map(),
  mistakes: List<Mistake> = [],
}

pub fn write_script(plan: Plan, print: fn(Str)) {
  var expedition = Expedition { plan, rng: random.new(plan.seed) }
  for index in 0..plan.laptops { print("laptops {laptop_name(index)}") }
  print("faults loss 25 delay 10 repeat 10")
  for _ in 0..plan.scans {
    expedition.take_scan(print)
    expedition.maybe_meet(print)
  }

  print("show {laptop_name(0)}")
  for mistake in copy expedition.mistakes {
    if expedition.rng.chance(correction_chance) { expedition.correct(mistake, print) }
    expedition.maybe_meet(print)
  }

  print("sync")
}

fn laptop_name(index: Int) -> Text { "team{index + 1}" }

// Padding makes the names sort by number, so that the entrance is the origin.
fn Expedition.scan_name(self, index: Int) -> Text {
  width = "{@plan.scans}".size
  "scan{index.zero_pad(width)}"
}

// A passage branches off one of the latest scans, and may also be measured from further back.
fn Expedition.take_scan(edit self, print: fn(Str)) {
  scan = @sites.size
  parent = @rng.between(max(scan - 4, 0), scan - 1)
  step = Offset { x: @spread(5000), y: @spread(5000), z: @spread(800), turns: @rng.below(4) }
  @sites.push(Site { pose: @sites[parent].pose.forward(step), parent })
  @measure(parent, scan, print)
  if @rng.chance(loop_chance) {
    var earlier = parent
    for _ in 0..@rng.between(1, 3) { earlier = @sites[earlier].parent }
    @measure(scan, earlier, print)
  }
}

fn Expedition.measure(edit self, from: Int, to: Int, print: fn(Str)) {
  laptop = laptop_name(@rng.below(@plan.laptops))
  error = if @rng.below(100) < @plan.mistakes { i32(@rng.between(100, 900)) } else { 0 }
  id = @write_link(laptop, from, to, error, print)
  if error != 0 { @mistakes.push(Mistake { id, from, to }) }
}

fn Expedition.correct(edit self, mistake: Mistake, print: fn(Str)) {
  laptop = mistake.id.author
  print("retract {laptop} {mistake.id}")
  @entries_by_laptop.increment(laptop)
  _ = @write_link(laptop, mistake.from, mistake.to, 0, print)
}

fn Expedition.write_link(
  edit self,
  laptop: Str,
  from: Int,
  to: Int,
  error: i32,
  print: fn(Str),
) -> EntryId {
  @entries_by_laptop.increment(laptop)
  id = EntryId { author: laptop, number: @entries_by_laptop[laptop] }
  Offset { x, y, z, turns } = @sites[from].pose.offset_to(@sites[to].pose)
  noise = @plan.noise
  offset = "{x + error + @spread(noise)} {y + @spread(noise)} {z + @spread(noise)} {turns}"
  remark = if error == 0 { "" } else { "  # {id} is wrong by {error} mm" }
  print("link {laptop} {@scan_name(from)} {@scan_name(to)} {offset}{remark}")
  id
}

fn Expedition.maybe_meet(edit self, print: fn(Str)) {
  if @plan.laptops == 1 or not @rng.chance(contact_chance) { return }
  first = @rng.below(@plan.laptops)
  second = (first + @rng.between(1, @plan.laptops - 1)) % @plan.laptops
  crash = if @rng.chance(crash_chance) { " crash {laptop_name(first)}" } else { "" }
  print("meet {laptop_name(first)} {laptop_name(second)} for {@rng.between(2, 20)}{crash}")
}

fn Expedition.spread(edit self, limit: i32) -> i32 { i32(@rng.between(-limit, limit)) }
