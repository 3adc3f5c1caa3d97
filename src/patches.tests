import ./samples { rectangle, sites_of }
import ./plane { max_coordinate }

test "two long coasts that face each other are divided into small patches" {
  sites =
    sites_of(List.filled_by(2000, i => (0, 50 * i)), List.filled_by(2000, i => (9000, 50 * i + 7)))
  parts = Patch { area: rectangle(0, 0, 9000, 100_000), sites }.divide(12)
  expect 0 < parts.size < sites.size and parts.all(part => part.sites.size <= 24)
}

test "near ties along a vast area don't make a patch for every few meters" {
  far = max_coordinate
  sites = sites_of(List.filled_by(50, i => (-i, -i)), List.filled_by(50, i => (i + 1, i + 1)))
  parts = Patch { area: rectangle(-far, -far, far, far), sites }.divide(12)
  expect parts.size == 1
}

test "waters that belong to one group need no patch" {
  sites = sites_of(List.filled_by(20, i => (0, i)), List.filled_by(20, i => (1000, i)))
  expect Patch { area: rectangle(0, 0, 100, 100), sites }.divide(12).is_empty()
}
