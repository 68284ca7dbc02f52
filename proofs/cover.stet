// What follows from the rule for one cell's mean.
part of cover

// Some value that counts is no more than the mean, and some is no less.
pub proof fn means_stay_in_range(cover: Cover, field: Field, mean: Int) {
  require rounds_to(cover.weighted_sum(field), cover.total(field), mean)
  claim cover.spans(mean, field)

  sums_keep_bounds(cover, field, mean + 1, mean - 1)
}

proof fn sums_keep_bounds(cover: Cover, field: Field, low: Int, high: Int) {
  decreases cover.patches.size
  claim if every patch in cover.patches { (field.at(cover.source_of(patch)) else low) >= low } {
    cover.weighted_sum(field) >= low * cover.total(field)
  }

  claim if every patch in cover.patches { (field.at(cover.source_of(patch)) else high) <= high } {
    cover.weighted_sum(field) <= high * cover.total(field)
  }

  if cover.patches.size > 0 {
    sums_keep_bounds(
      Cover { ..cover, patches: cover.patches[..cover.patches.size - 1] },
      field,
      low,
      high,
    )
  }
}

// Two fields that agree on a cell's source cells give it the same mean and coverage.
pub proof fn only_its_own_values_matter(
  cover: Cover,
  field: Field,
  other: Field,
  mean: Mean,
  other_mean: Mean,
  least_coverage: Int,
) {
  require every patch in cover.patches {
    field.at(cover.source_of(patch)) == other.at(cover.source_of(patch))
  }

  require cover.gives(mean, field, least_coverage), cover.gives(other_mean, other, least_coverage)
  claim mean == other_mean

  prove cover.total(field) == cover.total(other)
}
