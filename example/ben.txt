2027-01-06 214 calved          # the calving that Ann noted
2027-01-06 214 moved to fresh
2027-01-07 93 open
