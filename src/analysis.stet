// Puts the steps together: from a survey to its halfway line and the groups' areas.
import ./areas { Shares }
import ./halfway
import ./lines { Line }
import ./plane { Rectangle }
import ./survey { Survey }

pub data Division { lines: List<Line>, shares: Shares }

pub fn divide(coasts: Survey, area: Rectangle) -> Division {
  sites = coasts.sites()
  traced = lines.join(halfway.find_stretches(sites, area))
  Division { lines: traced, shares: areas.measure(traced, sites, area) }
}
