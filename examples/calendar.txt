# ENTERED  | CASE   | listing | DATE       | ROOM | JUDGE
2027-01-04 | CV-101 | listing | 2027-02-10 | 4    | Ames
2027-01-04 | CR-7   | listing | 2027-02-15 | 2    | Bell

# ENTERED  | CASE   | ORDER | ACTION  | VALUE
2027-01-08 | CV-101 | O-1   | adjourn | 2027-03-01
2027-01-11 | CV-101 | O-2   | room    | 7
2027-01-12 | CR-7   | O-3   | judge   | Inés Ruiz
2027-01-14 | CV-101 | O-4   | vacate  | O-1
2027-01-20 | CV-101 | O-5   | vacate  | O-4
