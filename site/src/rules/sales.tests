import ./fixtures { open }
import ./hours { hour }

fn sold(first: Minute, last: Minute) -> Takings { :sold(Sales { first, last }) }

expect sold(8 * hour - 10, 21 * hour + 10).misfit(open(8, 21)) == 0
expect sold(8 * hour + 30, 21 * hour - 30).misfit(open(8, 21)) == 0
expect sold(8 * hour + 31, 21 * hour).misfit(open(8, 21)) == 1
expect sold(8 * hour, 21 * hour + 11).misfit(open(8, 21)) == 3
expect sold(8 * hour + 91, 21 * hour).misfit(open(8, 21)) == 2
expect sold(8 * hour + 25, 18 * hour + 48).suggest(open(8, 21)) == open(8, 19)
expect sold(8 * hour, 25 * hour + 4).suggest(open(8, 21)) == open(8, 1)
expect sold(9 * hour + 55, 15 * hour + 41).suggest(:closed) == open(10, 16)
expect Takings.nothing.suggest(open(8, 21)) == :closed
expect not sold(8 * hour + 30, 21 * hour + 30).fall_short(open(8, 21), open(7, 23))
expect sold(8 * hour + 31, 21 * hour + 30).fall_short(open(8, 21), open(7, 23))
expect sold(8 * hour + 30, 21 * hour + 29).fall_short(open(8, 21), open(7, 23))
expect not sold(12 * hour, 23 * hour).fall_short(open(8, 21), open(8, 23))
expect not sold(8 * hour, 12 * hour).fall_short(open(8, 21), open(8, 19))
expect not Takings.nothing.fall_short(open(8, 21), open(7, 23))
expect sold(9 * hour + 31, 23 * hour).miss_an_end(open(8, 21), open(8, 23))
expect not sold(9 * hour + 30, 23 * hour).miss_an_end(open(8, 21), open(8, 23))
expect sold(7 * hour, 19 * hour + 29).miss_an_end(open(8, 21), open(7, 21))
expect not sold(12 * hour, 19 * hour).miss_an_end(open(8, 21), open(8, 19))
