// The changes between contours that are paired by where they lie.
part of changes

// The order is by level and then by label. Of two that share both, the one that vanished is first.
pub fn compare_by_place(previous: Survey, current: Survey, tolerance: Tolerance) -> List<Change> {
  // A contour that's neither set aside nor paired is always listed.
  claim every name, _ in previous {
    if is_left_over(name, previous, current) {
      any change in result { change.name == name and change.shift is :vanished(_) }
    }
  }

  claim every name, _ in current {
    if is_left_over(name, current, previous) {
      any change in result { change.name == name and change.shift is :appeared(_) }
    }
  }

  // So is a pair that would be listed if its two contours had one label.
  claim every old_name, was in previous {
    every name, now in current {
      if is_pair(old_name, previous, name, current) and is_news(was, now, tolerance) {
        lists_pair(result, old_name, name)
      }
    }
  }

  // Nothing else is listed, and each entry has the right kind, areas, note, old label and box.
  claim every change in result { is_called_for(change, previous, current, tolerance) }

  // No contour is listed twice, and they're in order.
  claim every j in 0..result.size {
    every i in 0..j { is_listed_before(result[i], result[j]) }
  }

  matched = pairing.pair_by_place(previous, current)
  gone =
    matched.vanished.map(name => placed(name, previous[name], :vanished(previous[name].area())))
  fresh = matched.appeared.map(name => placed(name, current[name], :appeared(current[name].area())))
  redrawn = changes_of_pairs(matched.pairs, previous, current, tolerance)
  prove every name in matched.vanished {
    any change in gone { change.name == name }
  }

  prove every name in matched.appeared {
    any change in fresh { change.name == name }
  }

  prove every change in gone {
    is_called_for(change, previous, current, tolerance) and change.shift is :vanished(_)
  }

  prove every change in fresh {
    is_called_for(change, previous, current, tolerance) and change.shift is :appeared(_)
  }

  prove every change in redrawn {
    is_called_for(change, previous, current, tolerance) and is_of_pair(change)
  }

  prove every j in 0..gone.size {
    every i in 0..j { gone[i].name != gone[j].name }
  }

  prove every j in 0..fresh.size {
    every i in 0..j { fresh[i].name != fresh[j].name }
  }

  prove every j in 0..redrawn.size {
    every i in 0..j { redrawn[i].name != redrawn[j].name }
  }

  prove every a in fresh {
    every b in redrawn { a.name != b.name }
  }

  prove every old_name, was in previous {
    every name, now in current {
      if is_pair(old_name, previous, name, current) and is_news(was, now, tolerance) {
        lists_pair(redrawn, old_name, name)
      }
    }
  } by {
    prove matched.pairs.get(name) == old_name
  }

  spec of_pairs = redrawn
  listed = in_order(gone + fresh + redrawn)
  prove every change in of_pairs { listed.has(change) }
  listed
}

fn changes_of_pairs(
  pairs: Map<Name, Name>,
  previous: Survey,
  current: Survey,
  tolerance: Tolerance,
) -> List<Change> {
  proved require every name, old_name in pairs { is_pair(old_name, previous, name, current) }
  claim every name, old_name in pairs {
    if is_news(previous[old_name], current[name], tolerance) { lists_pair(result, old_name, name) }
  }

  claim every change in result {
    is_of_pair(change) and is_called_for(change, previous, current, tolerance)
  }

  claim every j in 0..result.size {
    every i in 0..j { result[i].name != result[j].name }
  }

  var found = List<Change>()
  for name, old_name in pairs {
    invariant every change in found {
      not _rest.has(change.name)
        and is_of_pair(change)
        and is_called_for(change, previous, current, tolerance)
    }

    if change_of_pair(old_name, name, previous, current, tolerance) is some(change) {
      found.push(change)
    }
  }

  found
}

fn change_of_pair(
  old_name: Name,
  name: Name,
  previous: Survey,
  current: Survey,
  tolerance: Tolerance,
) -> Change? {
  claim if is_pair(old_name, previous, name, current) {
    (result is not none) == is_news(previous[old_name], current[name], tolerance)
  }

  claim if is_pair(old_name, previous, name, current) and result is some(change) {
    change.name == name
      and old_name_of(change) == old_name
      and is_of_pair(change)
      and is_called_for(change, previous, current, tolerance)
  }

  shift = try shift_between(previous[old_name], current[name], tolerance)
  old_label: Text? = if old_name.label == name.label { none } else { old_name.label }
  Change { ..placed(name, current[name], shift), old_label }
}

fn placed(name: Name, contour: Contour, shift: Shift) -> Change {
  Change { name, shift, note: contour.note, box: bounds.around(contour.vertices) }
}

fn in_order(found: [Change]) -> List<Change> {
  proved require every j in 0..found.size {
    every i in 0..j {
      is_listed_before(found[i], found[j]) or is_listed_before(found[j], found[i])
    }
  }

  claim every change in found { result.has(change) }
  claim every change in result { found.has(change) }
  claim every j in 0..result.size {
    every i in 0..j { is_listed_before(result[i], result[j]) }
  }

  found.sorted_by(
    change => (change.name.level, change.name.label[..], change.shift is not :vanished(_))
  )
}
