// Rounds the figures that are printed. The report and the tables both get theirs here, and so
// agree.
import ./analysis { Division, Influence }
import ./fraction { Fraction }
import ./plane { Rectangle }

// Each is exact to one unit: a square meter, a millimeter, and a hundredth of a percent.
pub type SquareKilometers = Decimal(6)
pub type Meters = Decimal(3)
pub type Percent = Decimal(2)

pub fn meters(exact: Fraction) -> Meters { Meters.units(exact.round(times: 1000)) }

pub fn whole_area(area: Rectangle) -> SquareKilometers {
  SquareKilometers.units(area.square_meters())
}

// The two groups' areas add up to the whole area, in the order of `Group.all`.
pub fn group_areas(division: Division) -> List<SquareKilometers> {
  square_meters = division.shares.in_parts(division.area.square_meters(), division.area)
  square_meters.map(each => SquareKilometers.units(each))
}

// The two groups' percentages add up to 100, in the order of `Group.all`.
pub fn group_percentages(division: Division) -> List<Percent> {
  division.shares.in_parts(10_000, division.area).map(each => Percent.units(each))
}

pub fn moved_area(influence: Influence) -> SquareKilometers {
  SquareKilometers.units(influence.moved.round())
}
