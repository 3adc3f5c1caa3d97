// halfway POINTS --area WEST SOUTH EAST NORTH [--ignore ISLET]... [--exact | --map TABLE]
import cli
import io
import system
import ./analysis
import ./lookup
import ./plane { Coordinate, Rectangle }
import ./refusal { Refusal }
import ./report { Report }
import ./survey { Survey }
import ./tables

// Traces the line that's equally far from two island groups, and measures the area on each side.
data Options {
  points: cli.FileOrDash,  // a CSV file with the columns group, islet, point, x and y
  area: Edges,             // the study area's edges, in whole meters
  ignore: List<Text>,      // also measure the area that changes sides without this islet
  exact: Bool,             // also give each area as an exact fraction
  map: Table?,             // print a CSV table with shapes in WKT, in place of the report
} where map is none or not exact, "--map can't be used with --exact"

type Table = stretches | waters

type Edges = (Coordinate, Coordinate, Coordinate, Coordinate)
  where it.0 < it.2 and it.1 < it.3, "needs WEST below EAST, and SOUTH below NORTH"

Options is cli.Cli {
  points as "POINTS",
  area as "--area WEST SOUTH EAST NORTH",
  ignore as "--ignore ISLET",
  map as "--map TABLE"
}

fn write_answer(options: Options) -> Text {
  input = io.reader_or_stdin(options.points.path()).read_all()
  coasts = Survey.parse(input.utf8() else fail Refusal { reason: "the points aren't UTF-8 text" })
  (west, south, east, north) = options.area
  area = Rectangle { west, south, east, north }
  ignored = if options.ignore.is_empty() {
    none
  } else {
    lookup.find_islets(coasts, options.ignore)
  }

  division = analysis.divide(coasts, area)
  influence = ignored.map(islets => analysis.influence(islets, coasts, division))
  match options.map {
    none => Report { coasts, shows_exact: options.exact }.write(division, influence)
    some(:stretches) => tables.stretches_table(division, influence)
    some(:waters) => tables.waters_table(coasts, division, influence)
  }
}

fn main() -> u8 {
  options = cli.read<Options>("halfway", reject_repeats: true) catch e { return cli.report(e) }
  text = write_answer(options) catch e {
    return match e {
      Refusal(refusal) => io.report(1, "halfway: {system.unquoted_line(refusal.reason)}")
      io.Error(reason) => io.report(2, "halfway: {reason}")
    }
  }

  io.with_stdout(print => print(text)) catch e {
    return io.report(3, "halfway: the report is incomplete: {e}")
  }

  0
}
