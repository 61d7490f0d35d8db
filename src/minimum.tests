import ./course { Category }
import ./samples { categories_of }

// The share is in hundredths of a percent, rounded down.
fn raised_at(categories: [Category], total: Total) -> (Int, Int, Int, Total?)? {
  raised = try raised_in(plan.make(categories, total))
  (raised.count, raised.share.floor_of(10_000), raised.points, raised.enough)
}

test "the total that's enough is the first at which nothing is raised" {
  categories = categories_of([(3, 0, [10, 30]), (97, 0, [100]), (0, 0, [1])])
  expect raised_at(categories, 10) == (2, 300, 2, 134)
  expect raised_at(categories, 133) == (1, 75, 1, 134)
  expect raised_at(categories, 134) is none
}

test "no total may be enough" {
  expect raised_at(categories_of([(100, 0, [1, 999_999])]), 2) == (1, 0, 1, 1_000_000)
  expect raised_at(categories_of([(100, 0, [1, 1_000_000])]), 2) == (1, 0, 1, none)

  // The total that this needs doesn't fit in an Int.
  extreme = categories_of([(0.0001, 0, [0.0001, 1_000_000]), (1_000_000, 0, [1])])
  expect raised_at(extreme, 3) == (2, 0, 2, none)
}
