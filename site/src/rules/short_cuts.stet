// The shortest routes that the page shows. route.stet searches for them, and announcements.stet
// times their keys.
import ./announcements { hop_ms }
import ./atlas { Hop, Spot }
import ./audit { Audit }
import ./findings { Stretch }
import ./route { is_route }
import ./structure { Element }

pub data Route { hops: List<Hop>, speech_ms: Int }

// The site allows the route and no route has fewer keys, or else there's no route at all.
spec fn is_shortest(site: [Element], from: Int, answer: Route?, to: Int) -> Bool {
  (if answer is some(found) { is_route(site, from, found.hops, to) }) and every other: List<Hop> {
    if is_route(site, from, other, to) { answer is some(found) and found.hops.size <= other.size }
  }
}

pub fn route_between(audit: Audit, from: Size, to: Size) -> Route? {
  require from < audit.session.atlas.site.size and to < audit.session.atlas.site.size
  spec site = audit.session.atlas.site
  claim is_shortest(site, from, result, to)
  claim if result is some(found) { found.speech_ms == found.hops.sum(hop => hop_ms(audit, hop)) }

  // No route with as few keys is quicker.
  claim if result is some(found) {
    every other: List<Hop> {
      if is_route(site, from, other, to) and other.size == found.hops.size {
        found.speech_ms <= other.sum(hop => hop_ms(audit, hop))
      }
    }
  }

  // Nobody is told that there's no way, unless a dialog or a change of page stands between the two
  // elements.
  claim if site[from].page == site[to].page and site[from].dialog == site[to].dialog {
    result is not none
  }

  // A route changes page only where the element order says that Enter does.
  claim if result is some(found) {
    every hop in found.hops {
      site[hop.from.place].page == site[hop.to.place].page
        or (hop.move == :enter and site[hop.from.place].opens == site[hop.to.place].page)
    }
  }

  // No route slips into a dialog, or out of one, by a key that only travels.
  claim if result is some(found) {
    every hop in found.hops {
      site[hop.from.place].dialog == site[hop.to.place].dialog or hop.move is :enter | :escape
    }
  }

  // Outside fields and dialogs, the page's start is never more than a key away.
  spec is_start = site[to].page == site[from].page
    and site[to].dialog is none
    and every above in 0..to {
      site[above].page != site[to].page or site[above].dialog is not none
    }

  claim if is_start and site[from].dialog is none and not site[from].is_field {
    result is some(found) and found.hops.size <= 1
  }

  // No route begins by typing into the field that it starts on.
  claim if site[from].is_field and result is some(found) and found.hops.first() is some(hop) {
    hop.move is :next(:control) | :previous(:control) | :enter | :escape
  }

  spec by_top = [Hop { from: Spot { place: from }, move: :top, to: Spot { place: to } }]
  prove if is_start and site[from].dialog is none and not site[from].is_field {
    is_route(site, from, by_top, to)
  }

  hops = try route.shortest(audit.session.atlas, from, to, hop => hop_ms(audit, hop))
  speech_ms = hops.sum(hop => hop_ms(audit, hop))
  Route { hops, speech_ms }
}

// The shortest way from where a stretch began to where it ended.
pub fn short_cut(audit: Audit, stretch: Stretch) -> Route? {
  require stretch.to < audit.session.steps.size
  spec steps = audit.session.steps
  claim is_shortest(
    audit.session.atlas.site,
    steps[stretch.from].place,
    result,
    steps[stretch.to].place,
  )

  route_between(
    audit,
    audit.session.steps[stretch.from].place,
    audit.session.steps[stretch.to].place,
  )
}
