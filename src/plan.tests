import ./course { OutOf }
import ./samples { categories_of }

fn points_of(categories: [Category], total: Total) -> List<List<Int>> {
  make(categories, total).sections.map(section => section.points)
}

test "points follow the weights, and then what each assignment was out of" {
  categories = categories_of([(25, 1, [10, 10, 10]), (75, 0, [50, 100])])
  expect points_of(categories, 1000) == [[84, 83, 83], [250, 500]]
}

test "weights are relative, so thirds can be exact" {
  categories = categories_of([(33.33, 0, [10]), (33.33, 0, [20]), (33.33, 0, [5])])
  expect points_of(categories, 300) == [[100], [100], [100]]
}

test "a tiny assignment or category is still worth a point" {
  categories = categories_of([(1, 0, [10, 10, 10]), (99, 0, [1, 1000])])
  expect points_of(categories, 20) == [[1, 1, 1], [1, 16]]
}

test "twelve attendance marks outgrow their 5%, and the other categories pay in proportion" {
  categories = categories_of([(5, 0, List.filled(12, OutOf(1))), (35, 0, [10, 30]), (60, 0, [100])])
  expect points_of(categories, 100) == [List.filled(12, 1), [8, 24], [56]]
  expect points_of(categories, 240) == [List.filled(12, 1), [21, 63], [144]]
}

test "practice with no weight is worth nothing" {
  categories = categories_of([(0, 0, [10, 10]), (100, 0, [10])])
  expect points_of(categories, 1) == [[0, 0], [1]]
}

test "a total is refused only if it can't give each assignment a point" {
  categories = categories_of([(50, 0, [10, 10]), (50, 0, [10])])
  expect make(categories, 2) fails TotalTooSmall { needed: 3 }
  expect points_of(categories, 3) == [[1, 1], [1]]
}
