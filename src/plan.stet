// Chooses what each assignment is worth on the new platform.
import ./apportion { Part }
import ./course { Assignment, Category, Number }

pub const max_total = 1_000_000

pub type Total = Int where 1 <= it <= max_total
pub type Worth = Int where 0 <= it <= max_total

// `points[i]` is the worth of `category.assignments[i]`.
pub data Section { category: Category, points: List<Int> }
  where points.size == category.assignments.size

pub type Plan { pub readonly total: Total, pub readonly sections: List<Section> }
  // The assignments' points add up to exactly the course total.
  claim @sections.sum(section => section.points.sum()) == @total
  // Work that counted before still counts.
  claim every section in @sections {
    if section.category.weight > 0 { section.points.all(points => points >= 1) }
  }
  // Work that didn't count still doesn't.
  claim every section in @sections {
    if section.category.weight == 0 { section.points.all(points => points == 0) }
  }
  // The categories' points follow their weights, and those within each follow what the work was out
  // of.
  claim apportion.follows_weights(
    @sections.map(section => section.points.sum()),
    @total,
    @sections.map(section => as_part(section.category)),
  )
  claim every section in @sections { section.follows_out_ofs() }

pub spec fn as_part(category: Category) -> Part {
  Part {
    weight: category.weight.units,
    minimum: if category.weight > 0 { category.assignments.size } else { 0 },
  }
}

pub spec fn Section.follows_out_ofs(self) -> Bool {
  parts = @category.assignments.map(assignment => Part {
    weight: assignment.out_of.units,
    minimum: if @category.weight > 0 { 1 } else { 0 },
  })

  apportion.follows_weights(@points, @points.sum(), parts)
}

pub fn Plan.categories(self) -> List<Category> { @sections.map(section => section.category) }

// These are in the order of the new gradebook's columns.
pub fn Plan.assignments(self) -> List<Assignment> {
  @sections.flat_map(section => section.category.assignments)
}

pub fn Plan.whole_weight(self) -> Number { @sections.sum(section => section.category.weight) }

pub data TotalTooSmall { needed: Int }

// The fewest points that each of a category's assignments may be worth.
fn least_points(category: Category) -> Size {
  if category.weight > 0 { 1 } else { 0 }
}

// Shares the total among the categories by weight, and then each category's points among its
// assignments by what they were out of. Going in that order keeps rounding from piling up in a
// category that has many assignments.
pub fn make(categories: [Category], total: Total) -> Plan {
  require categories.any(category => category.weight > 0)
  claim fails
    == (total < categories.sum(category => {
      if category.weight > 0 { category.assignments.size } else { 0 }
    }))

  claim if succeeds {
    result.total == total and result.sections.size == categories.size
  }

  claim if succeeds {
    every i in 0..categories.size { result.sections[i].category == categories[i] }
  }

  parts = categories.map(category => Part {
    weight: category.weight.units,
    minimum: least_points(category) * category.assignments.size,
  })

  needed = parts.sum(part => part.minimum)
  if total < needed { fail TotalTooSmall { needed } }

  shares = apportion.shares(total, parts)
  sections = List.filled_by(categories.size, i => section(categories[i], shares[i]))
  prove sections.map(each => each.points.sum()) == shares
  prove sections.map(each => as_part(each.category)) == parts

  Plan { total, sections }
}

fn section(category: Category, share: Size) -> Section {
  claim result.category == category and result.points.sum() == share
  claim if category.weight > 0 { result.points.all(points => points >= 1) }
  claim if share == 0 { result.points.all(points => points == 0) }
  claim result.follows_out_ofs()

  parts = category.assignments.map(assignment => Part {
    weight: assignment.out_of.units,
    minimum: least_points(category),
  })

  Section { category, points: apportion.shares(share, parts) }
}
