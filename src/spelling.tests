test "each key overlooks just the differences that it's meant to" {
  // The last four say whether the texts are alike by each key, in the order of those below.
  (first, second, looks_same, sorts_same, sorts_same_as_agency, is_same_name) = each(
    ("Alpha-Lab", "ALPHA – LAB", true, true, true, true),
    ("Genève", "Geneve", false, true, true, true),
    ("1.23", "12.3", false, true, true, true),
    ("The Fund", "Fund", false, false, true, true),
    ("Theta", "TA", false, false, false, true),
    ("Paris 6", "Paris 7", false, false, false, false),
  )
  expect (appearance_key(first) == appearance_key(second)) == looks_same
  expect (alphabetized(first) == alphabetized(second)) == sorts_same
  expect (agency_sort_key(first) == agency_sort_key(second)) == sorts_same_as_agency
  expect (spelling_key(first) == spelling_key(second)) == is_same_name
}
