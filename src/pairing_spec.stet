// The rules for pairing by place, in the ticket's words. The code in pairing.stet is proved against
// these, so keep the two apart.
part of pairing

pub spec fn is_pair(was: Name, previous: Survey, now: Name, current: Survey) -> Bool {
  is_nearest(was, previous, now, current) and is_nearest(now, current, was, previous)
}

// The contour is neither set aside nor paired. The two days may be given either way round.
pub spec fn is_left_over(name: Name, day: Survey, other_day: Survey) -> Bool {
  takes_part(name, day, other_day)
    and every other, _ in other_day { not is_pair(name, day, other, other_day) }
}

pub spec fn is_set_aside(name: Name, day: Survey, other_day: Survey) -> Bool {
  day.has(name) and any other, twin in other_day {
    other.level == name.level and is_unchanged(day[name].vertices, twin.vertices)
  }
}

spec fn takes_part(name: Name, day: Survey, other_day: Survey) -> Bool {
  day.has(name) and not is_set_aside(name, day, other_day)
}

// `chosen` is strictly nearer to the contour than any of its other candidates is.
spec fn is_nearest(name: Name, day: Survey, chosen: Name, other_day: Survey) -> Bool {
  are_candidates(name, day, chosen, other_day) and every rival, _ in other_day {
    if rival != chosen and are_candidates(name, day, rival, other_day) {
      sides_moved(box_of(name, day), box_of(chosen, other_day))
        < sides_moved(box_of(name, day), box_of(rival, other_day))
    }
  }
}

spec fn are_candidates(name: Name, day: Survey, other: Name, other_day: Survey) -> Bool {
  name.level == other.level
    and takes_part(name, day, other_day)
    and takes_part(other, other_day, day)
    and box_of(name, day).shares_area(box_of(other, other_day))
}

spec fn box_of(name: Name, day: Survey) -> Bounds {
  require day.has(name)

  bounds.around(day[name].vertices)
}

spec fn sides_moved(a: Bounds, b: Bounds) -> Int {
  gap(a.left, b.left) + gap(a.right, b.right) + gap(a.bottom, b.bottom) + gap(a.top, b.top)
}

spec fn gap(a: Int, b: Int) -> Int { max(a, b) - min(a, b) }

pub spec fn are_distinct(names: [Name]) -> Bool {
  every j in 0..names.size {
    every i in 0..j { names[i] != names[j] }
  }
}
