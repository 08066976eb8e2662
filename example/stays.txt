stay 2027-01-03 to 2027-01-11 in 101: Ada Lovelace
  declined 2027-01-06: Change the sheets
  moved 2027-01-07 to 301

stay 2027-01-04 to 2027-01-07 in 204: Grace Hopper
stay 2027-01-07 to 2027-01-12 in 101: Alan Turing
