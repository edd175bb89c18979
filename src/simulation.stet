// Plays a script's events on simulated laptops, one at a time.
import ./cable { all_have_same_entries }
import ./final_report { Refusal, has_retracted, is_layout_of, print_refusals, print_views }
import ./geometry { Distance }
import ./journal { Content, EntryId }
import ./laptop { Laptop }
import ./layout { Layout }
import ./meeting { are_true_shortfalls }
import ./radio { Contact, Laptops, Radio, are_consistent, keeps_journals, keeps_numbering }
import ./report {
  print_audit, print_layout, print_meeting, print_nearby, print_never_retracted, print_transmission,
  was_audited, was_reported, was_shown,
}
import ./script { Event, Script }

pub data Settings { tolerance: Distance, seed: Int, prints_messages: Bool, prints_audits: Bool }

type Simulation {
  settings: Settings,
  radio: Radio,
  laptops: Laptops = Map(),
  refusals: Set<Refusal> = Set(),  // In the order that each first happened.
}
  claim are_consistent(@laptops)

  // No event makes a laptop lose or change an entry that it has saved.
  claim every method { keeps_journals(@laptops, old @laptops) }

pub fn run(script: Script, settings: Settings, print: fn(Str)) {
  // Every event is played once, in order, and then comes the final report.
  claim before Simulation.play(_, event, _) {
    script.events.get(Simulation.play.calls.size) == event
  }

  claim print_views returned _
  claim before print_views(_, tolerance, prints_audits, _) {
    Simulation.play.calls.size == script.events.size
      and tolerance == settings.tolerance
      and prints_audits == settings.prints_audits
  }

  // After that, a laptop has each retraction that it tried, or that's reported, never both.
  claim before print_never_retracted(_, _, _) { print_views returned _ }
  claim every print_views(ended, _, _, _) returned _ {
    every event in script.events {
      if event is :retract(name, link) {
        has_retracted(ended, name, link) != was_reported(name, link)
      }
    }
  }

  var simulation = Simulation(settings)
  for at, event in script.events {
    invariant every played in script.events[..at] {
      if played is :retract(name, link) { simulation.remembers_retract(name, link) }
    }

    simulation.play(event, print)
  }

  print("end of script")
  print_views(simulation.laptops, settings.tolerance, settings.prints_audits, print)
  print_refusals(simulation.laptops, simulation.refusals, print)
}

fn Simulation.new(settings: Settings) -> Simulation {
  Simulation { settings, radio: Radio(settings.seed) }
}

fn Simulation.play(edit self, event: Event, print: fn(Str)) {
  spec earlier = old self
  claim @has_played(event, earlier)
  claim @has_done_no_more(event, earlier)

  // What's printed for a laptop only ever comes from its own layout.
  claim before print_layout(owners, shown, stated, _) {
    stated == earlier.settings.tolerance and earlier.gives_layout(shown, owners)
  }

  claim before print_audit(owners, shown, _) { earlier.gives_layout(shown, owners) }
  claim before print_nearby(owner, shown, _, _, _) { earlier.gives_layout(shown, [owner]) }

  match event {
    :join(name) => {
      if @laptops.has(name) { panic("a script can't declare a laptop twice") }
      @laptops[name] = Laptop(name)
    }
    :link(name, measurement) => {
      id = @laptops[name].record(measurement)
      print("{name} records {id}, from {measurement.from} to {measurement.to}")
    }
    :retract(name, link) => {
      _ = @laptops[name].retract(link) catch _ {
        @refusals.add(Refusal { laptop: name, link })
        return print("{name} can't retract {link}: it has no such link")
      }

      print("{name} retracts {link}")
    }
    :meet(contact) => @meet(contact, print)
    :faults(faults) => @radio.faults = faults
    :sync => {
      cable.sync(edit @laptops)
      print("all laptops sync by cable")
    }
    :show(name) => print_layout([name], @layout(name), @settings.tolerance, print)
    :audit(name) => print_audit([name], @layout(name), print)
    :near(name, center, radius) => print_nearby(name, @layout(name), center, radius, print)
  }
}

fn Simulation.meet(edit self, contact: Contact, print: fn(Str)) {
  claim keeps_numbering(@laptops, old @laptops)
  claim Radio.connect(contact: contact) returned _ and @radio.faults == old @radio.faults

  // What's lacking is counted once they've parted, and any crash has happened.
  claim any print_meeting(met, outcome, _) returned _ {
    met == contact and are_true_shortfalls(outcome.shortfalls, @laptops, contact)
  }

  prints_messages = @settings.prints_messages
  outcome = meeting.hold(edit @radio, edit @laptops, contact, transmission => {
    if prints_messages { print_transmission(transmission, print) }
  })

  print_meeting(contact, outcome, print)
}

fn Simulation.layout(self, name: Str) -> Layout {
  Layout.of(@laptops[name].journal, @settings.tolerance)
}

// Since `earlier`, the event has been played as it's written.
spec fn Simulation.has_played(self, event: Event, earlier: Simulation) -> Bool {
  match event {
    :join(_) => true
    :link(name, measurement) => @last_wrote(name, :link(measurement))
    :retract(name, link) => @last_wrote(
      name,
      if earlier.has_link(name, link) { :retraction(link) } else { :blank },
    ) and @remembers_retract(name, link)
    :meet(contact) => Radio.connect(contact: contact) returned _
    :faults(faults) => @radio.faults == faults
    :sync => all_have_same_entries(@laptops)
    :show(name) => was_shown(name)
    :audit(name) => was_audited(name) and identical(self, earlier)
    :near(name, center, radius) => print_nearby(
      owner: name,
      center: center,
      radius: radius,
    ) returned _ and identical(self, earlier)
  }
}

// Since `earlier`, no refusal has been forgotten, and the event hasn't done another kind's job. So
// a link's id follows from the script alone, whatever the radio does. Its number is the count of
// that laptop's `link` and `retract` events so far.
spec fn Simulation.has_done_no_more(self, event: Event, earlier: Simulation) -> Bool {
  (every refusal in earlier.refusals { @refusals.has(refusal) })
    and (event is :faults(_) or @radio.faults == earlier.radio.faults)
    and (event is :audit(_) or print_audit never called)
    and (event is :near(_, _, _) or print_nearby never called)
    and every name, laptop in @laptops {
      laptop.authored == (earlier.laptops.get(name)?.authored else 0) + ids_taken(event, name)
    }
}

spec fn ids_taken(event: Event, name: Text) -> Int {
  match event {
    :link(author, _) | :retract(author, _) if author == name => 1
    else => 0
  }
}

spec fn Simulation.last_wrote(self, name: Text, content: Content) -> Bool {
  @laptops.get(name) is some(laptop) and laptop.last_wrote(content)
}

spec fn Simulation.has_link(self, name: Text, link: EntryId) -> Bool {
  @laptops.get(name) is some(laptop) and laptop.journal.entries.get(link) is some(:link(_))
}

spec fn Simulation.remembers_retract(self, name: Text, link: EntryId) -> Bool {
  has_retracted(@laptops, name, link) or @refusals.has(Refusal { laptop: name, link })
}

spec fn Simulation.gives_layout(self, shown: Layout, owners: [Text]) -> Bool {
  is_layout_of(shown, owners, @laptops, @settings.tolerance)
}
