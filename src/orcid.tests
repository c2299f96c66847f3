test "an ORCID has to have the right check digit" {
  expect is_orcid(each("0000-0002-1825-0097", "0000-0002-1694-233X"))
  expect not is_orcid(each("0000-0002-1825-0079", "0000 0002 1825 0097", "0000000218250097", ""))
}
