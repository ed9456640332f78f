// What each step in pairing.stet works out, and why the steps add up to the rules.
part of pairing

spec fn lists_places(places: [Place], day: Survey, other_day: Survey) -> Bool {
  are_distinct(places.map(place => place.name))
    and (every place in places {
      takes_part(place.name, day, other_day) and place.box == box_of(place.name, day)
    })
    and (every name, _ in day {
      is_set_aside(name, day, other_day) or any place in places { place.name == name }
    })
}

spec fn beats_all(at: Int, box: Bounds, others: [Place]) -> Bool {
  require 0 <= at < others.size

  box.shares_area(others[at].box) and every i in 0..others.size {
    if i != at and box.shares_area(others[i].box) {
      sides_moved(box, others[at].box) < sides_moved(box, others[i].box)
    }
  }
}

spec fn is_choice(place: Place, chosen: Place, others: [Place]) -> Bool {
  chosen.name.level == place.name.level
    and place.box.shares_area(chosen.box)
    and every rival in others {
      if rival.name != chosen.name
          and rival.name.level == place.name.level
          and place.box.shares_area(rival.box) {
        sides_moved(place.box, chosen.box) < sides_moved(place.box, rival.box)
      }
    }
}

spec fn holds_choices(choices: Map<Name, Name>, places: [Place], others: [Place]) -> Bool {
  (every name, chosen in choices {
    (any place in places { place.name == name }) and any other in others { other.name == chosen }
  })
    and every place in places {
      every other in others {
        (choices.get(place.name) == other.name) == is_choice(place, other, others)
      }
    }
}

proof fn choices_are_nearest(
  choices: Map<Name, Name>,
  places: [Place],
  day: Survey,
  others: [Place],
  other_day: Survey,
) {
  require lists_places(places, day, other_day), lists_places(others, other_day, day)
  require holds_choices(choices, places, others)
  claim every name: Name {
    every chosen: Name {
      (choices.get(name) == chosen) == is_nearest(name, day, chosen, other_day)
    }
  }
}

proof fn peers_are_enough(place: Place, peers: [Place], others: [Place]) {
  require are_distinct(others.map(other => other.name))
  require identical(peers, others.filter(other => other.name.level == place.name.level))
  claim every at in 0..peers.size {
    others.has(peers[at]) and beats_all(at, place.box, peers) == is_choice(place, peers[at], others)
  }

  claim every other in others { other.name.level != place.name.level or peers.has(other) }

  prove every j in 0..others.size {
    every i in 0..j { others[i].name != others[j].name }
  }
}

spec fn shows(drawing: Drawing, level: Level, vertices: [Point]) -> Bool {
  drawing.level == level and is_standard(drawing.vertices, vertices)
}

spec fn holds_drawings(drawn: Set<Drawing>, day: Survey) -> Bool {
  (every drawing in drawn {
    any name, contour in day { shows(drawing, name.level, contour.vertices) }
  })
    and every name, contour in day {
      any drawing in drawn { shows(drawing, name.level, contour.vertices) }
    }
}

proof fn lookup_finds_twins(drawing: Drawing, vertices: [Point], drawn: Set<Drawing>, day: Survey) {
  require holds_drawings(drawn, day), is_standard(drawing.vertices, vertices)
  claim drawn.has(drawing) == any name, twin in day {
    name.level == drawing.level and is_unchanged(vertices, twin.vertices)
  }

  prove every _, twin in day {
    every other in drawn {
      if is_standard(other.vertices, twin.vertices) {
        (drawing.vertices == other.vertices) == is_unchanged(vertices, twin.vertices)
      }
    }
  } by {
    unchanged.standard_drawings_agree(vertices, twin.vertices, drawing.vertices, other.vertices)
  }
}
