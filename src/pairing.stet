// Pairs yesterday's contours with today's by where they lie. A label is only used to say which
// contour is meant.
import ./bounds { Bounds }
import ./polygon { standard_drawing }
import ./survey { Name, Survey }

// A contour that's set aside is in none of these. `pairs` has each pair's old name by its new one.
pub data Pairing { pairs: Map<Name, Name>, vanished: List<Name>, appeared: List<Name> }

data Place { name: Name, box: Bounds }

pub fn pair_by_place(previous: Survey, current: Survey) -> Pairing {
  (was, now) = (not_set_aside(previous, current), not_set_aside(current, previous))
  (forward, backward) = (nearest_of_each(was, now), nearest_of_each(now, was))
  Pairing {
    pairs: backward.filter((name, _) => is_mutual(name, backward, forward)),
    vanished: was.map(place => place.name).filter(name => not is_mutual(name, forward, backward)),
    appeared: now.map(place => place.name).filter(name => not is_mutual(name, backward, forward)),
  }
}

// Leaves out each contour whose vertices are also drawn at its level on the other day.
fn not_set_aside(day: Survey, other_day: Survey) -> List<Place> {
  var drawn = Set<(survey.Level, List<polygon.Point>)>()
  for name, contour in other_day {
    _ = drawn.add((name.level, standard_drawing(contour.vertices)))
  }

  var places = List<Place>()
  for name, contour in day {
    if drawn.has((name.level, standard_drawing(contour.vertices))) { continue }
    places.push(Place { name, box: bounds.around(contour.vertices) })
  }

  places
}

fn nearest_of_each(places: [Place], others: [Place]) -> Map<Name, Name> {
  by_level = others.group_by(other => other.name.level)
  var choices = Map<Name, Name>()
  for place in places {
    if by_level.get(place.name.level) is some(peers) and nearest(place.box, peers) is some(at) {
      choices[place.name] = peers[at].name
    }
  }

  choices
}

// Returns the position of the nearest candidate, or none if there's a tie or no candidate. Trying
// every box takes under a second for 10,000 a day, however they overlap.
fn nearest(box: Bounds, others: [Place]) -> Int? {
  var best: Int? = none, least = Int.max_value()
  for at, other in others {
    // Testing the distance first is three times as fast on a site whose boxes often overlap.
    distance = box.distance(other.box)
    if distance > least or not box.shares_area(other.box) { continue }

    best = if distance < least { at } else { none }
    least = distance
  }

  best
}

fn is_mutual(name: Name, choices: Map<Name, Name>, replies: Map<Name, Name>) -> Bool {
  choices.get(name) is some(chosen) and replies.get(chosen) == name
}
