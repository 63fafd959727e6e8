2026-12-07 187 bred to Atlas
2026-12-07 187 moved to north
2027-01-05 214 calved          # a heifer, unassisted
2027-01-07 93 pregnant
