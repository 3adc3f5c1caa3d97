// The named coastal points of two island groups, and the rules that hold between them.
import ./names { Clash, Roster, differ_only_in_capitals }
import ./plane { Group, Point, Site }
import ./reading { Row }
import ./refusal { Refusal }

pub data CoastalPoint { group: Group, islet: Text, name: Text, at: Point }

// All of one group's points that have the same islet name, however far apart they are. So an island
// that the groups share is one islet of each.
pub data Islet { group: Group, name: Text }

// Some of one group's islets, in the order that they were first named.
pub data Islets { group: Group, names: Set<Text> } where not names.is_empty()

pub type Survey { first_name: Text, second_name: Text, pub readonly points: List<CoastalPoint> }
  // The groups never share a position, though several points of one group may.
  claim every one in @points {
    every other in @points {
      if one.at == other.at { one.group == other.group }
    }
  }

  // A slip in capitals never makes two groups out of one, or two islets.
  claim not differ_only_in_capitals(@first_name, @second_name)
  claim every one in @points {
    every other in @points {
      if one.group == other.group { not differ_only_in_capitals(one.islet, other.islet) }
    }
  }

// The group in the first row becomes the first group.
pub fn Survey.parse(text: Str) -> Survey {
  rows = reading.read_rows(text)
  (first_name, second_name) = group_names(rows)

  var points = Map<(Group, Text, Text), CoastalPoint>(), owners = Map<Point, Group>()
  var islets = [Roster.new(), Roster.new()]
  for row in rows {
    invariant every _, known in points { owners.get(known.at) == known.group }
    invariant every _, known in points { islets[Int(known.group)].names.has(known.islet) }

    group: Group = if row.group == first_name { :first } else { :second }
    islets[Int(group)].add(row.islet) catch clash { fail capitals_refusal(clash, row.line) }
    point = CoastalPoint { group, islet: row.islet, name: row.point, at: row.at }
    if owners.get_or_insert(point.at, group) != group {
      fail Refusal { reason: "both groups have a point at {point.at}, on line {row.line}" }
    }

    // A row may be repeated, as it is where a coastline closes.
    earlier = points.get_or_insert((group, row.islet, row.point), point).at
    if earlier != point.at {
      fail Refusal {
        reason: "{point.label()} is already the point at {earlier}, on line {row.line}",
      }
    }
  }

  Survey { first_name, second_name, points: points.values() }
}

fn group_names(rows: [Row]) -> (Text, Text) {
  claim if succeeds { not differ_only_in_capitals(result.0, result.1) }

  var groups = Roster.new()
  for row in rows {
    groups.add(row.group) catch clash { fail capitals_refusal(clash, row.line) }
    if groups.names.size > 2 and groups.names.keys() is [first, second, third] {
      fail Refusal {
        reason: "{third} is a third group, after {first} and {second}, on line {row.line}",
      }
    }
  }

  [first, second] = groups.names.keys() else fail Refusal {
    reason: "expected the points of two groups, but found {groups.names.size.with_noun("group")}",
  }

  (first, second)
}

fn capitals_refusal(clash: Clash, line: Int) -> Refusal {
  Refusal { reason: "{clash.later} and {clash.earlier} differ only in capitals, on line {line}" }
}

pub fn CoastalPoint.label(self) -> Text { "{@islet}/{@name}" }

pub spec fn CoastalPoint.has_label(self, label: Str) -> Bool { label == @islet + "/" + @name }

pub fn Survey.name_of(self, group: Group) -> Str {
  match group {
    :first => @first_name
    :second => @second_name
  }
}

// One site for each position that has a point.
pub fn Survey.sites(self) -> List<Site> {
  claim plane.are_apart(result)
  claim every site: Site {
    result.has(site) == any point in @points { point.at == site.at and point.group == site.group }
  }

  Set.of(@points.map(point => Site { at: point.at, group: point.group })).keys()
}

// The labels of the points at each position.
pub fn Survey.labels(self) -> Map<Point, List<Text>> {
  claim every point in @points {
    result.get(point.at) is some(found) and found.any(label => point.has_label(label))
  }

  claim every at, found in result {
    every label in found {
      any point in @points { point.at == at and point.has_label(label) }
    }
  }

  var labels = Map<Point, List<Text>>()
  for index, point in @points {
    invariant every done in @points[..index] {
      labels.get(done.at) is some(found) and found.any(label => done.has_label(label))
    }

    invariant every at, found in labels {
      every label in found {
        any done in @points { done.at == at and done.has_label(label) }
      }
    }

    labels.get_or_insert(point.at, []).push(point.label())
  }

  labels
}

// If these are all of their group's islets, that group is left with no points.
pub fn Survey.without(self, islets: Islets) -> Survey {
  claim every point: CoastalPoint {
    result.points.has(point)
      == (@points.has(point)
        and not (point.group == islets.group and islets.names.has(point.islet)))
  }

  kept = @points.filter(point => point.group != islets.group or not islets.names.has(point.islet))
  Survey { ..self, points: kept }
}
