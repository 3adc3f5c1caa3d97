import sim
import tasks
import ./lookup
import ./samples { Sketch, csv_of, has_both_groups, on_islets, rectangle }
import ./model
import ./plane { Group }

test "ignoring a group's only islet moves all of its area" {
  coasts = Survey.parse("group,islet,point,x,y\nW,Holm,a,0,5\nE,Rock,b,7,5\n")
  area = rectangle(0, 0, 10, 10)
  found = influence(lookup.find_islets(coasts, ["Rock"]), coasts, divide(coasts, area))
  expect found.without.lines.is_empty() and found.moved == Fraction.whole(65)
}

test "the area that changes sides is what the other group gains in the model" (
  sketch: Sketch,
  owner: Group,
) {
  (sites, area) = (sketch.sites(), sketch.area())
  if not has_both_groups(sites) { return }

  // Every other one of the owner's points is on the ignored islet.
  rocks = sites.filter(site => site.group == owner).chunks(2).map(pair => pair[0])
  kept = sites.filter(site => not rocks.has(site))
  coasts = Survey.parse(csv_of(on_islets(sites, rocks)))
  moved = influence(lookup.find_islets(coasts, ["Rock"]), coasts, divide(coasts, area)).moved
  other = owner.other()
  expect moved == model.area_of(other, kept, area).sub(model.area_of(other, sites, area))
  expect not moved.is_below(Fraction.whole(0))
}

test "a negative area that changes sides stops the run" {
  coasts = Survey.parse("group,islet,point,x,y\nW,Holm,a,0,5\nE,Rock,b,7,5\nE,Isle,c,9,5\n")
  too_little = Shares { first: Fraction.whole(99), second: Fraction.whole(1) }
  before = Division { ..divide(coasts, rectangle(0, 0, 10, 10)), shares: too_little }
  rock = lookup.find_islets(coasts, ["Rock"])
  sim.allow_panics(1)
  expect tasks.isolated(() => influence(rock, coasts, before).moved) fails tasks.StopReport { .. }
}
