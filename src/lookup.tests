import random
import ./samples { header, pick }

// Tries the name on every islet. A full name wins if it fits just one.
fn islets_called(name: Str, islets: [(Text, Text)]) -> List<(Text, Text)> {
  in_full = islets.filter(((group, islet)) => "{group}/{islet}" == name)
  if in_full.size == 1 { in_full } else { islets.filter(((_, islet)) => islet == name) }
}

// What find_islets has to give: the group and its islets, or a refusal. `islets` are the file's.
fn plain_answer(typed: [Text], islets: [(Text, Text)]) -> Text {
  var found = List<(Text, Text)>()
  for name in typed {
    match islets_called(name, islets) {
      [] => return "no islet is named {name}"
      [islet] => found.push_unique(islet)
      [a, b, ..] => return "both groups have an islet {name}: write {a.0}/{a.1} or {b.0}/{b.1}"
    }
  }

  a = found[0]
  b = found.first_where(islet => islet.0 != a.0)
    else return "{a.0}: {found.map(islet => islet.1).join(", ")}"
  "the ignored islets have to be in one group, but {a.0}/{a.1} and {b.0}/{b.1} aren't"
}

test "islets are found as a plain search finds them, even with slashes in their names" (seed: u64) {
  var rng = random.new(seed), islets = List<(Text, Text)>()
  groups = ["W", pick(["E", "W/a"], edit rng)]
  for index in 0..2 + rng.below(8) {
    islets.push_unique((groups[index % 2], pick(["a", "b", "c", "a/b", "W/a", "E/b"], edit rng)))
  }

  rng.shuffle(edit islets)
  var text = copy header, names: List<Text> = ["z"]
  for index, (group, islet) in islets {
    text.add("{group},{islet},p,{index},0\n")
    names.extend([islet, "{group}/{islet}"])
  }

  survey = Survey.parse(text)
  for _ in 0..20 {
    typed = List.filled_by(1 + rng.below(4), _ => pick(names, edit rng))
    answer = {
      found = find_islets(survey, typed)
      "{survey.name_of(found.group)}: {found.names.keys().join(", ")}"
    } catch e {
      e.reason
    }

    expect answer == plain_answer(typed, islets)
  }
}
