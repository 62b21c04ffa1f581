import ./guide { print }
import ./separation { separate }
import ./survey { Survey }

// The counts were worked out by another program, which shares no code with this one.
test "each sample needs more blocks as the distance grows, and always prints back" {
  (sample, counts) = each(
    (fuji(), [4, 5, 5, 6, 6, 6, 6, 6, 6, 6, 7, 7]),
    (carp(), [5, 5, 6, 6, 6, 6, 6, 7, 7, 7, 8, 8]),
    (gate(), [4, 4, 5, 5, 5, 6, 6, 6, 7, 7, 7, 7]),
  )
  survey = Survey(sample.inks)
  for distance in 1..=12 {
    guides = separate(survey, distance, :lightest_first)
    expect guides.size == counts[distance - 1]
    expect design.picture_of(print(guides, sample.inks)) == design.picture_of(sample.inks)
  }
}

expect not blank().inks.any(unpainted => unpainted.is_used())
