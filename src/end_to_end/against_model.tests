// The report and both tables, compared with the slow model on generated and on awkward maps.
import server/scenarios { CommandResult, run_command }
import ../audit { Audit }
import ../main { with_tool }
import ../plane { Rectangle, Site, max_coordinate }
import ../samples { Lagoon, Sketch, csv_of, group_name, has_both_groups, rectangle, sites_of }
import ../survey { CoastalPoint, Islet }

type Picks = List<u8> where 1 <= it.size <= 4

// Both groups use the same islets' names, and some positions are on two islets.
fn named_points(sites: [Site]) -> List<CoastalPoint> {
  var points = List<CoastalPoint>()
  for index, site in sites.sorted_by(site => site.group is :second) {
    islet = ["Holm", "Calf", "Rock"][index % 3]
    points.push(CoastalPoint { group: site.group, islet, name: "p{index}", at: site.at })
    if index % 5 == 4 {
      points.push(CoastalPoint { group: site.group, islet: "Holm", name: "q{index}", at: site.at })
    }
  }

  points
}

// Checks the report and the tables, with the islet of the point at `choice` ignored. Each of `more`
// picks another point of that group, whose islet is ignored too. The tables are asked for with the
// islets in the opposite order.
fn audit_report(sites: [Site], area: Rectangle, choice: Int, is_exact: Bool, more: [u8] = []) {
  points = named_points(sites)
  input = csv_of(points)
  chosen = points[choice % points.size]
  own = points.filter(point => point.group == chosen.group)
  ignored = ([chosen] + more.map(pick => own[Int(pick) % own.size])).map(point => Islet {
    group: point.group,
    name: point.islet,
  })

  options = ignored.map(islet => "--ignore {group_name(islet.group)}/{islet.name}")
  start = "- --area {area.west} {area.south} {area.east} {area.north}"
  (command, reordered) = ("{start} {options.join(" ")}", "{start} {options.reversed().join(" ")}")
  with_tool(() => {
    outcome = run_command(if is_exact { "{command} --exact" } else { command }, input)
    expect outcome.exit_code == 0 and outcome.stderr == ""
    asked = Audit { points, area, is_exact }
    asked.check_report(outcome.stdout, ignored)
    expect run_command("{reordered} --map waters", input)
      == CommandResult { stdout: asked.waters_table(ignored) }
    expect run_command("{reordered} --map stretches", input)
      == CommandResult { stdout: audit.stretches_table(outcome.stdout) }
  })
}

test "the report matches the model" (sketch: Sketch, choice: u8, is_exact: Bool) with scenarios {
  sites = sketch.sites()
  if has_both_groups(sites) { audit_report(sites, sketch.area(), choice, is_exact) }
}

test "a report with loops matches the model" (lagoon: Lagoon, choice: u8, is_exact: Bool)
    with scenarios {
  audit_report(lagoon.sites(), lagoon.area(), choice, is_exact)
}

test "the report without several islets matches the model" (
  sketch: Sketch,
  choice: u8,
  is_exact: Bool,
  more: Picks,
) with scenarios {
  sites = sketch.sites()
  if has_both_groups(sites) { audit_report(sites, sketch.area(), choice, is_exact, more) }
}

test "the report without several islets matches the model where there are loops" (
  lagoon: Lagoon,
  choice: u8,
  is_exact: Bool,
  more: Picks,
) with scenarios {
  audit_report(lagoon.sites(), lagoon.area(), choice, is_exact, more)
}

test "a report with loops that share stretches matches the model" with scenarios {
  sites = sites_of(
    [(-3, 0), (-1, 2), (-1, -2), (1, 0), (-3, 4), (-1, 6), (1, 4)],
    [(3, 0), (1, 2), (1, -2), (-1, 0), (3, 4), (1, 6), (-1, 4)],
  )
  audit_report(sites, rectangle(-5, -5, 5, 9), choice: each(0, 1, 2, 7), is_exact: false)
}

test "the report on the whole map matches the model" with scenarios {
  far = max_coordinate
  sites = sites_of([(-far, -far), (far, far - 1), (3, -far)], [(far, -far), (1 - far, far), (7, 1)])
  audit_report(sites, rectangle(-far, -far, far, far), choice: each(0..6), is_exact: true)
}
