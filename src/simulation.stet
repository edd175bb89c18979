// Plays a script's events on simulated laptops, and prints what happens.
import ./cable { all_have_same_entries }
import ./geometry { Distance }
import ./journal { EntryId }
import ./laptop { Laptop }
import ./layout { Layout }
import ./meeting { are_true_shortfalls }
import ./radio { Contact, Laptops, Radio, are_consistent, keeps_journals, keeps_numbering }
import ./report { print_audit, print_layout, print_meeting, print_nearby, print_transmission }
import ./script { Event, Script }

pub data Settings {
  tolerance: Distance,
  seed: Int,
  prints_messages: Bool,
  prints_audits: Bool = false,
}

// A laptop tried to retract a link that it didn't have.
data Refusal { laptop: Text, link: EntryId }

type Simulation {
  settings: Settings,
  radio: Radio,
  laptops: Laptops = Map(),
  refusals: Set<Refusal> = Set(),  // In the order that each first happened.
}
  claim are_consistent(@laptops)

  // No event makes a laptop lose or change an entry that it has saved.
  claim every method { keeps_journals(@laptops, old @laptops) }

// The laptop has saved a retraction of the link, by any author.
spec fn has_retracted(laptops: Laptops, name: Text, link: EntryId) -> Bool {
  laptops.get(name) is some(laptop)
    and any _, content in laptop.journal.entries { content == :retraction(link) }
}

spec fn Simulation.remembers_retract(self, name: Text, link: EntryId) -> Bool {
  has_retracted(@laptops, name, link) or @refusals.has(Refusal { laptop: name, link })
}

spec fn was_reported(name: Text, link: EntryId) -> Bool {
  print_never_retracted(name: name, link: link) returned _
}

pub fn run(script: Script, settings: Settings, print: fn(Str)) {
  // Every event is played once, in order, and then comes the final report.
  claim before Simulation.play(_, event, _) {
    script.events.get(Simulation.play.calls.size) == event
  }

  claim before Simulation.show_all(_, _) { Simulation.play.calls.size == script.events.size }
  claim Simulation.show_all returned _

  // After that, a laptop has each retraction that it tried, or that's reported, never both.
  claim before print_never_retracted(_, _, _) { Simulation.show_all returned _ }
  claim every Simulation.show_all(ended, _) returned _ {
    every event in script.events {
      if event is :retract(name, link) {
        has_retracted(ended.laptops, name, link) != was_reported(name, link)
      }
    }
  }

  var simulation = Simulation(settings)
  for at, event in script.events {
    invariant every played in script.events[..at] {
      if played is :retract(name, link) { simulation.remembers_retract(name, link) }
    }

    simulation.play(event, print)
  }

  print("end of script")
  simulation.show_all(print)
  simulation.show_refusals(print)
}

fn Simulation.new(settings: Settings) -> Simulation {
  Simulation { settings, radio: Radio(settings.seed) }
}

spec fn ids_taken(event: Event, name: Text) -> Int {
  match event {
    :link(author, _) | :retract(author, _) if author == name => 1
    else => 0
  }
}

fn Simulation.play(edit self, event: Event, print: fn(Str)) {
  // A link's id follows from the script alone, whatever the radio does. Its number is the count of
  // that laptop's `link` and `retract` events so far.
  claim every name, laptop in @laptops {
    laptop.authored == ((old @laptops).get(name)?.authored else 0) + ids_taken(event, name)
  }

  // Each event is played as it's written.
  claim if event is :link(name, measurement) { @laptops[name].last_wrote(:link(measurement)) }
  claim if event is :retract(name, link) {
    had_link = (old @laptops)[name].journal.entries.get(link) is some(:link(_))
    @laptops[name].last_wrote(if had_link { :retraction(link) } else { :blank })
  }

  claim if event is :retract(name, link) { @remembers_retract(name, link) }
  claim every refusal in old @refusals { @refusals.has(refusal) }

  claim if event is :meet(contact) { Radio.connect(contact: contact) returned _ }
  claim @radio.faults == if event is :faults(faults) { faults } else { old @radio.faults }
  claim if event is :sync { all_have_same_entries(@laptops) }
  claim if event is :show(name) { was_shown(name) }
  claim before print_layout(owners, shown, tolerance, _) {
    (old self).is_layout_of(shown, owners, tolerance)
  }

  // An audit is of the laptop's own layout, and changes nothing.
  claim if event is :audit(name) {
    was_audited(name) and identical(self, old self)
  } else {
    print_audit never called
  }

  claim before print_audit(owners, shown, _) {
    (old self).is_layout_of(shown, owners, old @settings.tolerance)
  }

  // The same goes for a list of nearby scans.
  claim if event is :near(name, center, radius) {
    print_nearby(owner: name, center: center, radius: radius) returned _
      and identical(self, old self)
  } else {
    print_nearby never called
  }

  claim before print_nearby(owner, shown, _, _, _) {
    (old self).is_layout_of(shown, [owner], old @settings.tolerance)
  }

  match event {
    :join(name) => {
      if @laptops.has(name) { panic("a script can't declare a laptop twice") }
      @laptops[name] = Laptop(name)
    }
    :link(name, measurement) => {
      id = @laptops[name].record(measurement)
      print("{name} records {id}, from {measurement.from} to {measurement.to}")
    }
    :retract(name, link) => {
      _ = @laptops[name].retract(link) catch _ {
        @refusals.add(Refusal { laptop: name, link })
        return print("{name} can't retract {link}: it has no such link")
      }

      print("{name} retracts {link}")
    }
    :meet(contact) => @meet(contact, print)
    :faults(faults) => @radio.faults = faults
    :sync => {
      cable.sync(edit @laptops)
      print("all laptops sync by cable")
    }
    :show(name) => print_layout([name], @layout(name), @settings.tolerance, print)
    :audit(name) => print_audit([name], @layout(name), print)
    :near(name, center, radius) => print_nearby(name, @layout(name), center, radius, print)
  }
}

fn Simulation.meet(edit self, contact: Contact, print: fn(Str)) {
  claim keeps_numbering(@laptops, old @laptops)
  claim Radio.connect(contact: contact) returned _ and @radio.faults == old @radio.faults

  // What's lacking is counted once they've parted, and any crash has happened.
  claim any print_meeting(met, outcome, _) returned _ {
    met == contact and are_true_shortfalls(outcome.shortfalls, @laptops, contact)
  }

  prints_messages = @settings.prints_messages
  outcome = meeting.hold(edit @radio, edit @laptops, contact, transmission => {
    if prints_messages { print_transmission(transmission, print) }
  })

  print_meeting(contact, outcome, print)
}

fn Simulation.show_all(self, print: fn(Str)) {
  // Every laptop is shown, and only ever with the layout that it works out itself.
  claim every name, _ in @laptops { was_shown(name) }
  claim before print_layout(owners, shown, tolerance, _) { @is_layout_of(shown, owners, tolerance) }

  // The same goes for audits, if they were asked for.
  claim if @settings.prints_audits {
    every name, _ in @laptops { was_audited(name) }
  } else {
    print_audit never called
  }

  claim before print_audit(owners, shown, _) { @is_layout_of(shown, owners, @settings.tolerance) }

  views = @views()
  for at, view in views {
    invariant every done in views[..at] {
      every name in done.owners {
        was_shown(name) and (was_audited(name) or not @settings.prints_audits)
      }
    }

    print_layout(view.owners, view.layout, @settings.tolerance, print)
    if @settings.prints_audits { print_audit(view.owners, view.layout, print) }
  }
}

// Leaves out those whose laptop has saved a retraction of that link, by any author.
fn Simulation.show_refusals(self, print: fn(Str)) {
  claim every refusal in @refusals {
    has_retracted(@laptops, refusal.laptop, refusal.link)
      or was_reported(refusal.laptop, refusal.link)
  }

  claim every print_never_retracted(name, link, _) returned _ {
    not has_retracted(@laptops, name, link)
  }

  var retracted_by = Map<Text, Set<EntryId>>()  // So that each journal is only read once.
  for refusal in @refusals {
    invariant every name, links in retracted_by {
      every link: EntryId { links.has(link) == has_retracted(@laptops, name, link) }
    }

    Refusal { laptop: name, link } = refusal
    retracted = retracted_by.get_or_insert_by(name, () => @laptops[name].journal.retracted())
    if not retracted.has(link) { print_never_retracted(name, link, print) }
  }
}

fn print_never_retracted(name: Text, link: EntryId, print: fn(Str)) {
  print("== {name} never retracted {link}: it had no such link when it tried")
}

// Whether each of the owners works out this layout from its own journal, at the run's tolerance.
spec fn Simulation.is_layout_of(self, shown: Layout, owners: [Text], tolerance: Distance) -> Bool {
  tolerance == @settings.tolerance and every owner in owners {
    @laptops.has(owner) and shown == Layout.of(@laptops[owner].journal, tolerance)
  }
}

spec fn was_shown(name: Text) -> Bool {
  any print_layout(owners, _, _, _) returned _ { owners.has(name) }
}

spec fn was_audited(name: Text) -> Bool {
  any print_audit(owners, _, _) returned _ { owners.has(name) }
}

data View { layout: Layout, owners: List<Text> }

// Each laptop works out its own layout, and those that get the same one are shown together.
fn Simulation.views(self) -> List<View> {
  claim every name, _ in @laptops {
    any view in result { view.owners.has(name) }
  }

  claim every view in result {
    every owner in view.owners {
      @laptops.has(owner) and view.layout == Layout.of(@laptops[owner].journal, @settings.tolerance)
    }
  }

  claim every j in 0..result.size {
    every i in 0..j { result[i].layout != result[j].layout }
  }

  var views = List<View>()
  for name, _ in @laptops {
    invariant every done, _ in @laptops {
      _rest.has(done) or any view in views { view.owners.has(done) }
    }

    invariant every view in views {
      every owner in view.owners {
        @laptops.has(owner)
          and view.layout == Layout.of(@laptops[owner].journal, @settings.tolerance)
      }
    }

    invariant every j in 0..views.size {
      every i in 0..j { views[i].layout != views[j].layout }
    }

    own = @layout(name)
    if views.find_where(view => view.layout == own) is some(at) {
      views[at].owners.push(name)
    } else {
      views.push(View { layout: own, owners: [name] })
    }
  }

  views
}

fn Simulation.layout(self, name: Str) -> Layout {
  Layout.of(@laptops[name].journal, @settings.tolerance)
}
