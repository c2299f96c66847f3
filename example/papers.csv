id
HLX-2026-01
HLX-2027-01
