import ./fixtures { closes_at, open, open_between, opens_at }
import ./hours { placed_in_day }

expect closes_at(19).applied_to(open(8, 21)) == open(8, 19)
expect closes_at(1).applied_to(open(8, 21)) == open(8, 1)
expect closes_at(10).applied_to(open(11, 18)) is none
expect closes_at(19).applied_to(:closed) is none
expect opens_at(7).applied_to(open(8, 1)) == open(7, 1)
expect opens_at(22).applied_to(open(8, 21)) is none
expect open_between(10, 16).applied_to(:closed) == open(10, 16)

expect Adjustment.between(open(8, 21), open(8, 21)) is none
expect Adjustment.between(open(8, 21), open(8, 1)) == closes_at(1)
expect Adjustment.between(open(8, 21), open(7, 21)) == opens_at(7)
expect Adjustment.between(:closed, open(10, 16)) == open_between(10, 16)

// "Opens at 1 am" or "Closes at 9 am" alone would be taken for that morning.
expect Adjustment.between(open(22, 3), placed_in_day(open(1, 3), open(18, 4))) == open_between(1, 3)
expect Adjustment.between(open(9, 21), open(9, 9)) == open_between(9, 9)
