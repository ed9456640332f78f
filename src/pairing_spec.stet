// The rules for pairing by place, as README.md gives them. The code in pairing.stet is proved
// against these, so keep the two apart.
part of pairing

pub spec fn is_pair(was: Name, previous: Survey, now: Name, current: Survey) -> Bool {
  is_nearest(was, previous, now, current) and is_nearest(now, current, was, previous)
}

// The contour is neither set aside nor paired. The two days may be given either way round.
pub spec fn is_left_over(name: Name, day: Survey, other_day: Survey) -> Bool {
  takes_part(name, day, other_day)
    and every other, _ in other_day { not is_pair(name, day, other, other_day) }
}

pub spec fn is_set_aside(name: Name, day: Survey, other_day: Survey) -> Bool {
  day.has(name) and any other, twin in other_day {
    other.level == name.level and is_unchanged(day[name].vertices, twin.vertices)
  }
}

spec fn takes_part(name: Name, day: Survey, other_day: Survey) -> Bool {
  day.has(name) and not is_set_aside(name, day, other_day)
}

// `chosen` is strictly nearer to the contour than any of its other candidates is.
spec fn is_nearest(name: Name, day: Survey, chosen: Name, other_day: Survey) -> Bool {
  are_candidates(name, day, chosen, other_day) and every rival, _ in other_day {
    if rival != chosen and are_candidates(name, day, rival, other_day) {
      sides_moved(box_of(name, day), box_of(chosen, other_day))
        < sides_moved(box_of(name, day), box_of(rival, other_day))
    }
  }
}

spec fn are_candidates(name: Name, day: Survey, other: Name, other_day: Survey) -> Bool {
  name.level == other.level
    and takes_part(name, day, other_day)
    and takes_part(other, other_day, day)
    and box_of(name, day).shares_area(box_of(other, other_day))
}

spec fn box_of(name: Name, day: Survey) -> Bounds {
  require day.has(name)

  bounds.around(day[name].vertices)
}

spec fn sides_moved(a: Bounds, b: Bounds) -> Int {
  gap(a.left, b.left) + gap(a.right, b.right) + gap(a.bottom, b.bottom) + gap(a.top, b.top)
}

spec fn gap(a: Int, b: Int) -> Int { max(a, b) - min(a, b) }

pub spec fn are_distinct(names: [Name]) -> Bool {
  every j in 0..names.size {
    every i in 0..j { names[i] != names[j] }
  }
}

// No contour is lost or counted twice. This holds for either day, since a pair is one either way
// round.
pub proof fn counts_once(name: Name, day: Survey, other_day: Survey) {
  require day.has(name)
  claim is_just_one(
    is_set_aside(name, day, other_day),
    any other, _ in other_day { is_pair(name, day, other, other_day) },
    is_left_over(name, day, other_day),
  )
  claim every a, _ in other_day {
    every b, _ in other_day {
      a == b or not (is_pair(name, day, a, other_day) and is_pair(name, day, b, other_day))
    }
  }

  claim every other, _ in other_day {
    is_pair(name, day, other, other_day) == is_pair(other, other_day, name, day)
  }
}

spec fn is_just_one(a: Bool, b: Bool, c: Bool) -> Bool {
  if a { not b and not c } else { b != c }
}

// Relabelling and reordering a day's contours changes none of the rules' answers, for that day or
// the other. The rules treat the two days alike, so this holds for either file, and so for both.
pub proof fn labels_are_ignored(
  day: Survey,
  renamed: Survey,
  new_name: fn(Name) -> Name,
  other_day: Survey,
) {
  require is_renaming(day, renamed, new_name)
  claim every name, _ in day {
    is_set_aside(new_name(name), renamed, other_day) == is_set_aside(name, day, other_day)
      and is_left_over(new_name(name), renamed, other_day) == is_left_over(name, day, other_day)
  }

  claim every other, _ in other_day {
    is_set_aside(other, other_day, renamed) == is_set_aside(other, other_day, day)
      and is_left_over(other, other_day, renamed) == is_left_over(other, other_day, day)
  }

  claim every name, _ in day {
    every other, _ in other_day {
      is_pair(new_name(name), renamed, other, other_day) == is_pair(name, day, other, other_day)
    }
  }

  prove every other, _ in other_day {
    is_set_aside(other, other_day, renamed) == is_set_aside(other, other_day, day)
  }

  prove every name, _ in day { box_of(new_name(name), renamed) == box_of(name, day) }
  prove every name, _ in day {
    every other, _ in other_day {
      are_candidates(new_name(name), renamed, other, other_day)
          == are_candidates(name, day, other, other_day)
        and are_candidates(other, other_day, new_name(name), renamed)
          == are_candidates(other, other_day, name, day)
    }
  }

  prove every name, _ in day {
    every other, _ in other_day {
      is_nearest(new_name(name), renamed, other, other_day)
        == is_nearest(name, day, other, other_day)
    }
  }

  prove every name, _ in day {
    every other, _ in other_day {
      is_nearest(other, other_day, new_name(name), renamed)
        == is_nearest(other, other_day, name, day)
    }
  }
}

// `renamed` has the same outlines at the same levels, in any order, each under a name of its own.
pub spec fn is_renaming(day: Survey, renamed: Survey, new_name: fn(Name) -> Name) -> Bool {
  (every name, contour in day {
    new_name(name).level == name.level
      and renamed.has(new_name(name))
      and renamed[new_name(name)].vertices == contour.vertices
  })
    and (every fresh, _ in renamed {
      any name, _ in day { new_name(name) == fresh }
    })
    and every a, _ in day {
      every b, _ in day { a == b or new_name(a) != new_name(b) }
    }
}
