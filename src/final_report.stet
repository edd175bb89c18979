// Chooses what's printed at the end of a run: each laptop's layout and audit, and then the
// retractions that were refused and never made good.
import ./geometry { Distance }
import ./journal { EntryId }
import ./layout { Layout }
import ./radio { Laptops }
import ./report {
  print_audit, print_layout, print_never_retracted, was_audited, was_reported, was_shown,
}

// A layout, and the laptops that have it.
data View { layout: Layout, owners: List<Text> }

// Whether each of the owners works out this layout from its own journal.
pub spec fn is_layout_of(
  shown: Layout,
  owners: [Text],
  laptops: Laptops,
  tolerance: Distance,
) -> Bool {
  every owner in owners {
    laptops.has(owner) and shown == Layout.of(laptops[owner].journal, tolerance)
  }
}

pub fn print_views(laptops: Laptops, tolerance: Distance, prints_audits: Bool, print: fn(Str)) {
  // Every laptop is shown, and only ever with the layout that it works out itself.
  claim every name, _ in laptops { was_shown(name) }
  claim before print_layout(owners, shown, stated, _) {
    stated == tolerance and is_layout_of(shown, owners, laptops, tolerance)
  }

  // The same goes for audits, if they were asked for.
  claim if prints_audits {
    every name, _ in laptops { was_audited(name) }
  } else {
    print_audit never called
  }

  claim before print_audit(owners, shown, _) { is_layout_of(shown, owners, laptops, tolerance) }

  views = views_of(laptops, tolerance)
  for at, view in views {
    invariant every done in views[..at] {
      every name in done.owners { was_shown(name) and (was_audited(name) or not prints_audits) }
    }

    print_layout(view.owners, view.layout, tolerance, print)
    if prints_audits { print_audit(view.owners, view.layout, print) }
  }
}

// Each laptop works out its own layout, and those that get the same one are shown together.
fn views_of(laptops: Laptops, tolerance: Distance) -> List<View> {
  claim every name, _ in laptops {
    any view in result { view.owners.has(name) }
  }

  claim every view in result { is_layout_of(view.layout, view.owners, laptops, tolerance) }
  claim have_different_layouts(result)

  var views = List<View>()
  for name, laptop in laptops {
    invariant every done, _ in laptops {
      _rest.has(done) or any view in views { view.owners.has(done) }
    }

    invariant every view in views { is_layout_of(view.layout, view.owners, laptops, tolerance) }
    invariant have_different_layouts(views)

    own = Layout.of(laptop.journal, tolerance)
    if views.find_where(view => view.layout == own) is some(at) {
      views[at].owners.push(name)
    } else {
      views.push(View { layout: own, owners: [name] })
    }
  }

  views
}

spec fn have_different_layouts(views: [View]) -> Bool {
  every j in 0..views.size {
    every i in 0..j { views[i].layout != views[j].layout }
  }
}

// A laptop tried to retract a link that it didn't have.
pub data Refusal { laptop: Text, link: EntryId }

// The laptop has saved a retraction of the link, by any author.
pub spec fn has_retracted(laptops: Laptops, name: Text, link: EntryId) -> Bool {
  laptops.get(name) is some(laptop)
    and any _, content in laptop.journal.entries { content == :retraction(link) }
}

// Leaves out those whose laptop has saved a retraction of that link, by any author.
pub fn print_refusals(laptops: Laptops, refusals: Set<Refusal>, print: fn(Str)) {
  claim every refusal in refusals {
    has_retracted(laptops, refusal.laptop, refusal.link)
      or was_reported(refusal.laptop, refusal.link)
  }

  claim every print_never_retracted(name, link, _) returned _ {
    not has_retracted(laptops, name, link)
  }

  var retracted_by = Map<Text, Set<EntryId>>()  // So that each journal is only read once.
  for refusal in refusals {
    invariant every name, links in retracted_by {
      every link: EntryId { links.has(link) == has_retracted(laptops, name, link) }
    }

    Refusal { laptop: name, link } = refusal
    retracted = retracted_by.get_or_insert_by(name, () => laptops[name].journal.retracted())
    if not retracted.has(link) { print_never_retracted(name, link, print) }
  }
}
