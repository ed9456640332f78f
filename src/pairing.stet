// Pairs yesterday's contours with today's by where they lie. A label is only used to say which
// contour is meant.
import ./bounds { Bounds }
import ./polygon { Point }
import ./survey { Level, Name, Survey }
import ./unchanged { is_standard, is_unchanged, standard_drawing }

part pairing_spec, pairing_lemmas

// A contour that's set aside is in none of these. `pairs` has each pair's old name by its new one.
pub data Pairing { pairs: Map<Name, Name>, vanished: List<Name>, appeared: List<Name> }

data Drawing { level: Level, vertices: List<Point> }
data Place { name: Name, box: Bounds }

pub fn pair_by_place(previous: Survey, current: Survey) -> Pairing {
  claim every was: Name {
    every now: Name {
      (result.pairs.get(now) == was) == is_pair(was, previous, now, current)
    }
  }

  claim every name: Name {
    result.vanished.has(name) == is_left_over(name, previous, current)
  }

  claim every name: Name {
    result.appeared.has(name) == is_left_over(name, current, previous)
  }

  claim are_distinct(result.vanished) and are_distinct(result.appeared)

  (was, now) = (not_set_aside(previous, current), not_set_aside(current, previous))
  (forward, backward) = (nearest_of_each(was, now), nearest_of_each(now, was))
  proof choices_are_nearest(forward, was, previous, now, current)
  proof choices_are_nearest(backward, now, current, was, previous)
  Pairing {
    pairs: backward.filter((name, _) => is_mutual(name, backward, forward)),
    vanished: was.map(place => place.name).filter(name => not is_mutual(name, forward, backward)),
    appeared: now.map(place => place.name).filter(name => not is_mutual(name, backward, forward)),
  }
}

// Leaves out each contour whose vertices are also drawn at its level on the other day.
fn not_set_aside(day: Survey, other_day: Survey) -> List<Place> {
  claim lists_places(result, day, other_day)

  drawn = drawings(other_day)
  var places = List<Place>()
  for name, contour in day {
    invariant are_distinct(places.map(place => place.name))
    invariant every place in places {
      not _rest.has(place.name)
        and takes_part(place.name, day, other_day)
        and place.box == box_of(place.name, day)
    }

    invariant every done, _ in day {
      _rest.has(done)
        or is_set_aside(done, day, other_day)
        or any place in places { place.name == done }
    }

    drawing = Drawing { level: name.level, vertices: standard_drawing(contour.vertices) }
    proof lookup_finds_twins(drawing, contour.vertices, drawn, other_day)
    if drawn.has(drawing) { continue }
    places.push(Place { name, box: bounds.around(contour.vertices) })
  }

  places
}

fn drawings(day: Survey) -> Set<Drawing> {
  claim holds_drawings(result, day)

  var drawn = Set<Drawing>()
  for name, contour in day {
    invariant every drawing in drawn {
      any other, twin in day { shows(drawing, other.level, twin.vertices) }
    }

    invariant every other, twin in day {
      _rest.has(other) or any drawing in drawn { shows(drawing, other.level, twin.vertices) }
    }

    _ = drawn.add(Drawing { level: name.level, vertices: standard_drawing(contour.vertices) })
  }

  drawn
}

fn nearest_of_each(places: [Place], others: [Place]) -> Map<Name, Name> {
  proved require are_distinct(places.map(place => place.name))
  proved require are_distinct(others.map(place => place.name))
  claim holds_choices(result, places, others)

  by_level = others.group_by(other => other.name.level)
  var choices = Map<Name, Name>()
  for done, place in places {
    invariant holds_choices(choices, places[..done], others)

    peers = by_level.get(place.name.level) else continue
    proof peers_are_enough(place, peers, others)
    if nearest(place.box, peers) is some(at) { choices[place.name] = peers[at].name }
  }

  choices
}

// Returns the position of the nearest candidate, or none if there's a tie or no candidate. Trying
// every box takes under a second for 10,000 a day, however they overlap.
fn nearest(box: Bounds, others: [Place]) -> Int? {
  claim if result is some(at) { 0 <= at < others.size }
  claim every at in 0..others.size { (result == at) == beats_all(at, box, others) }

  var best: Int? = none, least = Int.max_value()
  for at, other in others {
    invariant every rival in others[..at] {
      if box.shares_area(rival.box) { least <= sides_moved(box, rival.box) }
    }

    invariant least == Int.max_value() or any i in 0..at {
      box.shares_area(others[i].box) and least == sides_moved(box, others[i].box)
    }

    invariant if best is some(i) { 0 <= i < at }
    invariant every i in 0..at { (best == i) == beats_all(i, box, others[..at]) }

    // Testing the distance first is three times as fast on a site whose boxes often overlap.
    distance = box.distance(other.box)
    if distance > least or not box.shares_area(other.box) { continue }

    best = if distance < least { at } else { none }
    least = distance
  }

  best
}

fn is_mutual(name: Name, choices: Map<Name, Name>, replies: Map<Name, Name>) -> Bool {
  choices.get(name) is some(chosen) and replies.get(chosen) == name
}
