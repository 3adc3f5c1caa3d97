// Finds the islets that the names in --ignore mean.
import ./names { tidy }
import ./plane { Group }
import ./refusal { Refusal }
import ./survey { Islet, Islets, Survey }

// In the file's order.
fn islets_of(coasts: Survey) -> Set<Islet> {
  claim every islet in result {
    any point in coasts.points { point.group == islet.group and point.islet == islet.name }
  }

  Set.of(coasts.points.map(point => Islet { group: point.group, name: point.islet }))
}

// Finds the islets that were typed, each by its name or by GROUP/NAME. They have to be one group's,
// or a group could gain area though its own islet is ignored.
pub fn find_islets(coasts: Survey, typed: [Text]) -> Islets {
  require not typed.is_empty()

  // Every name that was typed counts, and no islet is there unless it was named.
  claim if succeeds {
    every text in typed {
      fitting(coasts, text, islets_of(coasts)) is [islet]
        and islet.group == result.group
        and result.names.has(islet.name)
    }
  }

  claim if succeeds {
    every name in result.names {
      any text in typed {
        fitting(coasts, text, islets_of(coasts)) is [islet] and islet.name == name
      }
    }
  }

  known = islets_of(coasts)
  found = typed.map(text => find_islet(coasts, text, known))
  first = found[0]
  if found.first_where(islet => islet.group != first.group) is some(other) {
    fail Refusal {
      reason: "the ignored islets have to be in one group, "
        + "but {full_name(coasts, first)} and {full_name(coasts, other)} aren't",
    }
  }

  Islets { group: first.group, names: Set.of(found.map(islet => islet.name)) }
}

fn find_islet(coasts: Survey, typed: Str, known: Set<Islet>) -> Islet {
  claim if succeeds { fitting(coasts, typed, known) == [result] }

  wanted = tidy(typed)
  match fitting(coasts, typed, known) {
    [islet] => islet
    [] => fail Refusal { reason: "no islet is named {wanted}" }
    [one, other, ..] => fail Refusal {
      reason: "both groups have an islet {wanted}: write {full_name(coasts, one)} or {full_name(coasts, other)}",
    }
  }
}

// The one islet that has this GROUP/NAME, or else those of this name, in the file's order. A name
// has only a few readings, so looking those up is quick however many islets are known.
fn fitting(coasts: Survey, typed: Str, known: Set<Islet>) -> List<Islet> {
  claim every islet in result {
    known.has(islet)
      and (tidy(typed) == islet.name
        or tidy(typed) == coasts.name_of(islet.group) + "/" + islet.name)
  }

  wanted = tidy(typed)
  in_full = Group.all.filter_map(group => {
    Islet { group, name: try wanted.strip_prefix(coasts.name_of(group) + "/") }
  })

  if in_full.filter(islet => known.has(islet)) is [islet] { return [islet] }

  indexes = Group.all.filter_map(group => known.position(Islet { group, name: wanted }))
  indexes.sorted().map(index => copy known.key_at(index))
}

fn full_name(coasts: Survey, islet: Islet) -> Text { "{coasts.name_of(islet.group)}/{islet.name}" }

// Nothing calls this. It's here for its claim, which is about two lookups and so can't go on
// `find_islets`: the same names, in any order and however often, leave the same points.
pub fn order_is_ignored(coasts: Survey, typed: [Text], retyped: [Text]) -> Bool {
  require not typed.is_empty(),
    typed.all(text => retyped.has(text)),
    retyped.all(text => typed.has(text))
  claim if succeeds { result }

  (one, other) = (find_islets(coasts, typed), find_islets(coasts, retyped))
  prove every name in one.names { other.names.has(name) }
  prove every name in other.names { one.names.has(name) }
  prove every point in coasts.points { one.names.has(point.islet) == other.names.has(point.islet) }
  one.group == other.group and coasts.without(one) == coasts.without(other)
}
