person,kind,from,to
109,industry,2026-01-01,2026-12-31
110,parental,2025-08-01,2026-01-31
