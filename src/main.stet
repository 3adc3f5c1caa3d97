// halfway POINTS --area WEST SOUTH EAST NORTH [--ignore ISLET] [--exact]
import cli
import io
import system
import ./analysis
import ./plane { Coordinate, Rectangle }
import ./report { Report }
import ./survey { Refusal, Survey }

// Traces the line that's equally far from two island groups, and measures the area on each side.
data Options {
  points: cli.FileOrDash,  // a CSV file with the columns group, islet, point, x and y
  area: Edges,             // the study area's edges, in whole meters
  ignore: Text?,           // also measure the area that changes sides without this islet
  exact: Bool,             // also give each area as an exact fraction
}

type Edges = (Coordinate, Coordinate, Coordinate, Coordinate)
  where it.0 < it.2 and it.1 < it.3, "needs WEST below EAST, and SOUTH below NORTH"

Options is cli.Cli {
  points as "POINTS", area as "--area WEST SOUTH EAST NORTH", ignore as "--ignore ISLET"
}

fn write_report(options: Options) -> Text {
  input = io.reader_or_stdin(options.points.path()).read_all()
  coasts = Survey.parse(input.utf8() else fail Refusal { reason: "the points aren't UTF-8 text" })
  (west, south, east, north) = options.area
  area = Rectangle { west, south, east, north }
  ignored = options.ignore.map(name => coasts.find_islet(name))

  division = analysis.divide(coasts, area)
  writer = Report { coasts, area, shows_exact: options.exact }
  overview = writer.overview(division)
  islet = ignored else return overview
  influence = analysis.influence(islet, coasts, area, division.shares)
  "{overview}\n{writer.influence(influence)}"
}

fn main() -> u8 {
  options = cli.read<Options>("halfway", reject_repeats: true) catch e { return cli.report(e) }
  text = write_report(options) catch e {
    return match e {
      Refusal(refusal) => io.report(1, "halfway: {system.unquoted_line(refusal.reason)}")
      io.Error(reason) => io.report(2, "halfway: {reason}")
    }
  }

  io.with_stdout(print => print(text)) catch e {
    return io.report(3, "halfway: the report is incomplete: {e}")
  }

  0
}
