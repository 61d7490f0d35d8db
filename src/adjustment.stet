// The kinds of adjustment, and their columns in gradebook.csv.

// The columns are in this order, and so are the adjustments of one assignment.
pub table Kind | label: Str {
  excused      | "excused work"
  awaiting     | "awaiting a grade"
  dropped      | "dropped score"
  extra_credit | "extra credit"
  correction   | "keeps pass or fail"
}

// An assignment's name may not begin with this.
pub const heading_prefix = "Adjustment:"

pub fn Kind.heading(self) -> Text { "{heading_prefix} {@label}" }

// Returns the kinds that have a column. Only a cap gives anyone extra credit.
pub fn columns(caps_scores: Bool) -> List<Kind> {
  Kind.all.filter(kind => caps_scores or kind is not :extra_credit)
}
