Fix login bug    | 2h    | due 2027-01-12 12:00 | review 4h
Release 2.4      | 1h    | due 2027-01-12       | min 1h | after Fix login bug
Design sync      | 6h    | due 2027-01-15       | focus
Update the docs  | 1h30m | due 2027-01-13
