// What each key of a route would say, going by what it said in the log or else by a guess.
import ./atlas { Hop }
import ./audit { Audit }
import ./listening { estimated_ms }
import ./moves { Move, allows, destination }
import ./session { Session }
import ./structure { Element }

// A key that brings the listener to a place. No move stands for any key that travels.
pub data Arrival { move: Move?, place: Size }

// The step that first announced each arrival.
pub type Firsts = Map<Arrival, Size>

pub type Announcements {
  pub readonly firsts: Firsts,
  guesses_ms: List<Size>,  // For each element, in case the log doesn't announce it.
}

pub fn Announcements.new(session: Session) -> Announcements {
  claim are_announcements(session, result.firsts, session.steps.size)

  // The role counts as one word, in any language.
  guesses_ms = session.atlas.site.map(element => estimated_ms(guess(element, element.role)))
  Announcements { firsts: first_announcements(session), guesses_ms }
}

fn guess(element: Element, role: Str) -> Text { "{element.label()}, {role}" }

pub fn hop_ms(audit: Audit, hop: Hop) -> Int {
  claim if hop.leaves_field() {
    result == 0
  } else {
    every at, step in audit.session.steps {
      if speaks_for(audit.session, at, hop) { result == step.length_ms }
    }
  }

  match wording_of(audit.announcements.firsts, hop) {
    :silent => 0
    :logged(step) => audit.session.steps[step].length_ms
    :guessed => audit.announcements.guesses_ms[hop.to.place]
  }
}

pub fn hop_speech(audit: Audit, hop: Hop, role_text: fn(Element) -> Text) -> Text {
  claim every at, step in audit.session.steps {
    if speaks_for(audit.session, at, hop) and not hop.leaves_field() { result == step.speech }
  }

  element = audit.session.atlas.site[hop.to.place]
  match wording_of(audit.announcements.firsts, hop) {
    :silent => ""
    :logged(step) => audit.session.steps[step].speech
    :guessed => guess(element, role_text(element))
  }
}

// Where a key's words and their time come from.
type Wording = silent | logged(step: Size) | guessed

fn wording_of(firsts: Firsts, hop: Hop) -> Wording {
  if hop.leaves_field() { return :silent }
  place = hop.to.place
  if firsts.get(Arrival { move: hop.move, place }) is some(step) { return :logged(step) }
  if firsts.get(Arrival { move: none, place }) is some(step) { return :logged(step) }
  :guessed
}

// This step's key moved the listener to that place, if they're there before their next key. It's
// the place in its own row, the one where the page says that it leads, or the first that they
// reach after an Enter. Anywhere else is the site's doing.
spec fn moves_to(session: Session, pressed: Int, place: Int) -> Bool {
  steps = session.steps
  if not (0 < pressed < steps.size) { return false }
  from = steps[pressed - 1].place
  place != from
    and steps[pressed].key is some(:move(move))
    and (steps[pressed].place == place
      or allows(session.atlas.site, from, move, place)
      or (move == :enter and any at in pressed..=session.settled(pressed) {
        steps[at].place == place and every earlier in pressed..at { steps[earlier].place == from }
      }))
}

// The key at `pressed` made this arrival, and the step `at` speaks there before the next key.
spec fn announces(session: Session, pressed: Int, at: Int, arrival: Arrival) -> Bool {
  steps = session.steps
  0 < pressed <= at < steps.size
    and at <= session.settled(pressed)
    and steps[at].place == arrival.place
    and steps[at].speech != ""
    and moves_to(session, pressed, arrival.place)
    and steps[pressed].key is some(:move(move))
    and (arrival.move == move or (arrival.move is none and move is :next(_) | :previous(_)))
}

pub spec fn is_announced(session: Session, at: Int, arrival: Arrival) -> Bool {
  any pressed in 1..=at { announces(session, pressed, at, arrival) }
}

spec fn is_first(session: Session, at: Int, arrival: Arrival) -> Bool {
  is_announced(session, at, arrival)
    and every earlier in 0..at { not is_announced(session, earlier, arrival) }
}

// The step is the first to announce the hop's own key there or, if none does, any that travels.
pub spec fn speaks_for(session: Session, at: Int, hop: Hop) -> Bool {
  own = Arrival { move: hop.move, place: hop.to.place }
  is_first(session, at, own)
    or (is_first(session, at, Arrival { ..own, move: none })
      and every other in 0..session.steps.size { not is_announced(session, other, own) })
}

// The map has just the arrivals that were announced before `end`, each with its first step.
pub spec fn are_announcements(session: Session, firsts: Firsts, end: Int) -> Bool {
  (every arrival, first in firsts { first < end and is_announced(session, first, arrival) })
    and every at in 0..end {
      every arrival: Arrival {
        if is_announced(session, at, arrival) { firsts.get(arrival) is some(first) and first <= at }
      }
    }
}

fn first_announcements(session: Session) -> Firsts {
  claim are_announcements(session, result, session.steps.size)

  var firsts: Firsts = Map(), pressed: Size = 0
  for at, step in session.steps {
    invariant are_announcements(session, firsts, at)
    invariant pressed <= at and every since in pressed + 1..at { session.steps[since].key is none }

    if step.key is not none { pressed = at }
    prove every other in 1..=at {
      if session.steps[other].key is not none {
        (at <= session.settled(other)) == (other == pressed)
      }
    }

    some(:move(move)) = session.steps[pressed].key else continue
    if pressed == 0 or step.speech.is_empty() { continue }
    if not has_moved_to(session, pressed, step.place) { continue }
    _ = firsts.get_or_insert(Arrival { move, place: step.place }, at)
    if move is :next(_) | :previous(_) {
      _ = firsts.get_or_insert(Arrival { move: none, place: step.place }, at)
    }
  }

  firsts
}

fn has_moved_to(session: Session, pressed: Size, place: Size) -> Bool {
  require 0 < pressed < session.steps.size
  claim result == moves_to(session, pressed, place)

  (from, step) = (session.steps[pressed - 1].place, session.steps[pressed])
  some(:move(move)) = step.key else return false
  if place == from { return false }
  if place == step.place or destination(session.atlas.site, from, move) == place { return true }
  rows = session.steps[pressed..session.settled(pressed) + 1]
  move == :enter and rows.first_where(row => row.place != from)?.place == place
}
