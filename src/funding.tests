import ./author_list { as_author }
import ./samples { at, member, paper_on, short_rules }

// The only author is person 1, of institute A.
fn thanks_on_day_50(grants: [Grant]) -> List<Thanks> {
  thanks(grants, [as_author(member([at("A", 1)]), short_rules(), paper_on(50))], 50)
}

fn is_thanked(grant: Grant) -> Bool { not thanks_on_day_50([grant]).is_empty() }

test "a funder is thanked if the grant supports an author on the paper's date" {
  funder = Funder { agency: "X" }
  expect is_thanked(Grant { funder })
  expect is_thanked(Grant { funder, institute: "A" })
  expect is_thanked(Grant { funder, person: "1" })
  expect is_thanked(Grant { funder, person: "1", institute: "A" })
  expect is_thanked(Grant { funder, period: Period { first: 50, last: 50 } })
  expect not is_thanked(Grant { funder, institute: "B" })
  expect not is_thanked(Grant { funder, person: "2" })
  expect not is_thanked(Grant { funder, person: "1", institute: "B" })
  expect not is_thanked(Grant { funder, period: each(Period { last: 49 }, Period { first: 51 }) })
}

test "each funder and grant is named once, by country and agency" {
  zeta = Funder { agency: "Zeta", country: "Chile" }
  alpha = Funder { agency: "the Alpha Fund", country: "Peru" }
  beta = Funder { agency: "Beta", country: "Peru" }
  grants = [
    Grant { funder: beta },
    Grant { funder: zeta, number: "2" },
    Grant { funder: alpha },
    Grant { funder: zeta, number: "1" },
    Grant { funder: zeta, number: "2", person: "1" },
    Grant { funder: zeta, number: "3", institute: "B" },
  ]
  expect thanks_on_day_50(grants) == [
    Thanks { funder: zeta, numbers: ["1", "2"] },
    Thanks { funder: alpha, numbers: [] },
    Thanks { funder: beta, numbers: [] },
  ]
}

test "sorting ignores an agency's article, but not a country's" {
  funders = [
    Funder { agency: "Zeta" },
    Funder { agency: "The Alpha Fund", country: "Switzerland" },
    Funder { agency: "Beta", country: "Switzerland" },
    Funder { agency: "NWO", country: "The Netherlands" },
  ]
  grants = funders.reversed().map(funder => Grant { funder })
  expect thanks_on_day_50(grants).map(entry => entry.funder) == funders
}
