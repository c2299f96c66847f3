{
  "collaboration": "HELIX",
  "qualifying_days": 365,
  "grace_days": 365,
  "restart_after_days": 730,
  "roles": { "physicist": "author", "student": "author", "engineer": "non_author" },
  "leaves": { "parental": "counts", "sabbatical": "pauses", "industry": "suspends" }
}
