// Plays a script's events on simulated laptops, and prints what happens.
import ./cable { all_have_same_entries }
import ./final_report { Refusal, has_retracted, is_layout_of, print_refusals, print_views }
import ./geometry { Distance }
import ./journal { EntryId }
import ./laptop { Laptop }
import ./layout { Layout }
import ./meeting { are_true_shortfalls }
import ./radio { Contact, Laptops, Radio, are_consistent, keeps_journals, keeps_numbering }
import ./report {
  print_audit, print_layout, print_meeting, print_nearby, print_never_retracted, print_transmission,
  was_audited, was_reported, was_shown,
}
import ./script { Event, Script }

pub data Settings {
  tolerance: Distance,
  seed: Int,
  prints_messages: Bool,
  prints_audits: Bool = false,
}

type Simulation {
  settings: Settings,
  radio: Radio,
  laptops: Laptops = Map(),
  refusals: Set<Refusal> = Set(),  // In the order that each first happened.
}
  claim are_consistent(@laptops)

  // No event makes a laptop lose or change an entry that it has saved.
  claim every method { keeps_journals(@laptops, old @laptops) }

spec fn Simulation.remembers_retract(self, name: Text, link: EntryId) -> Bool {
  has_retracted(@laptops, name, link) or @refusals.has(Refusal { laptop: name, link })
}

pub fn run(script: Script, settings: Settings, print: fn(Str)) {
  // Every event is played once, in order, and then comes the final report.
  claim before Simulation.play(_, event, _) {
    script.events.get(Simulation.play.calls.size) == event
  }

  claim print_views returned _
  claim before print_views(_, tolerance, prints_audits, _) {
    Simulation.play.calls.size == script.events.size
      and tolerance == settings.tolerance
      and prints_audits == settings.prints_audits
  }

  // After that, a laptop has each retraction that it tried, or that's reported, never both.
  claim before print_never_retracted(_, _, _) { print_views returned _ }
  claim every print_views(ended, _, _, _) returned _ {
    every event in script.events {
      if event is :retract(name, link) {
        has_retracted(ended, name, link) != was_reported(name, link)
      }
    }
  }

  var simulation = Simulation(settings)
  for at, event in script.events {
    invariant every played in script.events[..at] {
      if played is :retract(name, link) { simulation.remembers_retract(name, link) }
    }

    simulation.play(event, print)
  }

  print("end of script")
  print_views(simulation.laptops, settings.tolerance, settings.prints_audits, print)
  print_refusals(simulation.laptops, simulation.refusals, print)
}

fn Simulation.new(settings: Settings) -> Simulation {
  Simulation { settings, radio: Radio(settings.seed) }
}

spec fn ids_taken(event: Event, name: Text) -> Int {
  match event {
    :link(author, _) | :retract(author, _) if author == name => 1
    else => 0
  }
}

fn Simulation.play(edit self, event: Event, print: fn(Str)) {
  // A link's id follows from the script alone, whatever the radio does. Its number is the count of
  // that laptop's `link` and `retract` events so far.
  claim every name, laptop in @laptops {
    laptop.authored == ((old @laptops).get(name)?.authored else 0) + ids_taken(event, name)
  }

  // Each event is played as it's written.
  claim if event is :link(name, measurement) { @laptops[name].last_wrote(:link(measurement)) }
  claim if event is :retract(name, link) {
    had_link = (old @laptops)[name].journal.entries.get(link) is some(:link(_))
    @laptops[name].last_wrote(if had_link { :retraction(link) } else { :blank })
  }

  claim if event is :retract(name, link) { @remembers_retract(name, link) }
  claim every refusal in old @refusals { @refusals.has(refusal) }

  claim if event is :meet(contact) { Radio.connect(contact: contact) returned _ }
  claim @radio.faults == if event is :faults(faults) { faults } else { old @radio.faults }
  claim if event is :sync { all_have_same_entries(@laptops) }
  claim if event is :show(name) { was_shown(name) }
  claim before print_layout(owners, shown, tolerance, _) {
    tolerance == old @settings.tolerance and is_layout_of(shown, owners, old @laptops, tolerance)
  }

  // An audit is of the laptop's own layout, and changes nothing.
  claim if event is :audit(name) {
    was_audited(name) and identical(self, old self)
  } else {
    print_audit never called
  }

  claim before print_audit(owners, shown, _) {
    is_layout_of(shown, owners, old @laptops, old @settings.tolerance)
  }

  // The same goes for a list of nearby scans.
  claim if event is :near(name, center, radius) {
    print_nearby(owner: name, center: center, radius: radius) returned _
      and identical(self, old self)
  } else {
    print_nearby never called
  }

  claim before print_nearby(owner, shown, _, _, _) {
    is_layout_of(shown, [owner], old @laptops, old @settings.tolerance)
  }

  match event {
    :join(name) => {
      if @laptops.has(name) { panic("a script can't declare a laptop twice") }
      @laptops[name] = Laptop(name)
    }
    :link(name, measurement) => {
      id = @laptops[name].record(measurement)
      print("{name} records {id}, from {measurement.from} to {measurement.to}")
    }
    :retract(name, link) => {
      _ = @laptops[name].retract(link) catch _ {
        @refusals.add(Refusal { laptop: name, link })
        return print("{name} can't retract {link}: it has no such link")
      }

      print("{name} retracts {link}")
    }
    :meet(contact) => @meet(contact, print)
    :faults(faults) => @radio.faults = faults
    :sync => {
      cable.sync(edit @laptops)
      print("all laptops sync by cable")
    }
    :show(name) => print_layout([name], @layout(name), @settings.tolerance, print)
    :audit(name) => print_audit([name], @layout(name), print)
    :near(name, center, radius) => print_nearby(name, @layout(name), center, radius, print)
  }
}

fn Simulation.meet(edit self, contact: Contact, print: fn(Str)) {
  claim keeps_numbering(@laptops, old @laptops)
  claim Radio.connect(contact: contact) returned _ and @radio.faults == old @radio.faults

  // What's lacking is counted once they've parted, and any crash has happened.
  claim any print_meeting(met, outcome, _) returned _ {
    met == contact and are_true_shortfalls(outcome.shortfalls, @laptops, contact)
  }

  prints_messages = @settings.prints_messages
  outcome = meeting.hold(edit @radio, edit @laptops, contact, transmission => {
    if prints_messages { print_transmission(transmission, print) }
  })

  print_meeting(contact, outcome, print)
}

fn Simulation.layout(self, name: Str) -> Layout {
  Layout.of(@laptops[name].journal, @settings.tolerance)
}
