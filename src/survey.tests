import random
import unicode
import ./lookup
import ./samples { csv_of, header, on_islets, pick, point, sites_of }

pub fn refusal_of(text: Str) -> Text {
  _ = Survey.parse(text) catch e { return e.reason }
  "accepted"
}

test "points at one position are one site that keeps all their names" {
  survey = Survey.parse(header + "W,A,p,0,0\nW,A,p,0,0\nW,C,r,0,0\nE,B,q,5,5\n")
  expect survey.sites() == sites_of([(0, 0)], [(5, 5)])
  expect survey.labels()[point(0, 0)] == ["A/p", "C/r"]
}

test "there have to be exactly two groups" {
  expect refusal_of("") == "expected the points of two groups, but found 0 groups"
  expect refusal_of(header + "W,A,p,0,0\n")
    == "expected the points of two groups, but found 1 group"
  expect refusal_of(header + "W,A,p,0,0\nE,B,q,1,1\nN,A,r,2,2\n")
    == "N is a third group, after W and E, on line 4"
  expect refusal_of(header + "W,A,p,0,0\nE,B,q,1,1\nw,A,r,2,2\n")
    == "w and W differ only in capitals, on line 4"
}

test "a position can't be in both groups, and a name can't be in two places" {
  expect refusal_of(header + "W,A,p,1,2\nE,B,q,1,2\n")
    == "both groups have a point at (1, 2), on line 3"
  expect refusal_of(header + "W,A,p,1,2\nE,A,p,5,5\nW,A,p,3,4\n")
    == "A/p is already the point at (1, 2), on line 4"
}

test "points are refused just when the groups share a position, and otherwise all are kept" (
  marks: samples.Marks,
) {
  sites =
    sites_of([(9, 9)], [(-9, -9)]) + marks.map(((x, y, group)) => Site { at: point(x, y), group })
  text = csv_of(on_islets(sites, rocks: sites[..2]))
  if sites.any(one => sites.any(other => one.at == other.at and one.group != other.group)) {
    expect refusal_of(text).starts_with("both groups have a point at")
  } else {
    expect Survey.parse(text).points.map(kept => Site { at: kept.at, group: kept.group }) == sites
  }
}

// Every Unicode space that isn't a control character.
const spaces = " \u{a0}\u{1680}\u{2000}\u{2001}\u{2002}\u{2003}\u{2004}\u{2005}\u{2006}\u{2007}"
  + "\u{2008}\u{2009}\u{200a}\u{202f}\u{205f}\u{3000}"

const unseen = "\u{ad}\u{200b}\u{2060}\u{feff}"

// Writes a text in one of the ways that a reader couldn't tell from it.
fn disguised(text: Str, edit rng: random.Rng) -> Text {
  (gaps, marks) = (spaces.char_list(), unseen.char_list())
  var written = ""
  for c in " {text} ".chars {
    if c == ' ' {
      for _ in 0..1 + rng.below(2) { written.push_char(pick(gaps, edit rng)) }
    } else {
      written.add(if rng.below(2) == 0 { unicode.nfd("{c}") } else { "{c}" })
    }

    if rng.below(4) == 0 { written.push_char(pick(marks, edit rng)) }
  }

  written
}

test "differences that can't be seen don't change what a name means" (seed: u64) {
  rows = [
    (["group", "islet", "point"], "x,y"),
    (["Vest Å", "Lille Ö", "Pointe é"], "0,0"),
    (["Vest Å", "Lille Ö", "Näs"], "1,0"),
    (["Øst", "Lille Ö", "Näs"], "5,5"),
    (["Vest Å", "Lille O", "Näs"], "2,0"),
    (["Vest Å", "Lille Ö", "Pointe é"], "0,0"),
  ]
  var rng = random.new(seed), plain = "", pasted = ""
  for (names, position) in rows {
    plain.add("{names.join(",")},{position}\n")
    for name in names { pasted.add("{disguised(name, edit rng)},") }
    pasted.add("{position}\n")
  }

  survey = Survey.parse(pasted)
  expect survey == Survey.parse(plain) and survey.points.size == 4
  expect lookup.find_islets(survey, [disguised("Vest Å/Lille Ö", edit rng)])
    == Islets { group: :first, names: Set.of(["Lille Ö"]) }
  expect refusal_of(header + "W,{disguised("", edit rng)},p,0,0\n")
    == "islet: can't be blank, on line 2"
}

// Each row has three letters that are easily taken for each other, as a small one and its capital.
const look_alikes: List<List<List<Text>>> = [
  [["o", "O"], ["ö", "Ö"], ["о", "О"]],
  [["s", "S"], ["ß", "ẞ"], ["ss", "SS"]],
  [["i", "I"], ["ı", "I"], ["i", "İ"]],
  [["ς", "Σ"], ["ẖ", "H\u{331}"], ["h", "H"]],
]

// A name of two letters, each of which is one of `letters`.
fn draw_name(letters: [List<Text>], edit rng: random.Rng) -> (Text, Text) {
  first = pick(pick(letters, edit rng), edit rng)
  (first, pick(pick(letters, edit rng), edit rng))
}

fn is_recased(one: (Text, Text), other: (Text, Text), letters: [List<Text>]) -> Bool {
  one != other
    and letters.any(forms => forms.has(one.0) and forms.has(other.0))
    and letters.any(forms => forms.has(one.1) and forms.has(other.1))
}

fn spelled(name: (Text, Text)) -> Text { "{name.0}-{name.1}" }

test "a file is refused just when two groups, or a group's islets, differ only in capitals" (
  seed: u64,
) {
  var rng = random.new(seed)
  letters = pick(look_alikes, edit rng)
  groups = [draw_name(letters, edit rng), draw_name(letters, edit rng)]
  if groups[0] == groups[1] { return }

  var rows = List.filled_by(2 + rng.below(8), i => (groups[i % 2], draw_name(letters, edit rng)))
  rng.shuffle(edit rows)

  var text = copy header, mistakes = List<Text>()
  for index, (group, islet) in rows {
    text.add("{disguised(spelled(group), edit rng)},{disguised(spelled(islet), edit rng)},")
    text.add("p{index},{index},0\n")
    earlier_groups = rows[..index].map(row => row.0)
    earlier_islets = rows[..index].filter(row => row.0 == group).map(row => row.1)
    for (name, earlier) in [(group, earlier_groups), (islet, earlier_islets)] {
      if earlier.has(name) { continue }
      for other in earlier.filter(other => is_recased(name, other, letters)) {
        mistakes.push(
          "{spelled(name)} and {spelled(other)} differ only in capitals, on line {index + 2}"
        )
      }
    }
  }

  if mistakes.is_empty() {
    expect Survey.parse(text).points.map(kept => kept.islet) == rows.map(row => spelled(row.1))
  } else {
    expect mistakes.has(refusal_of(text))
  }
}
