import ./samples { every_seating }
import ./solver

expect seatings.size == count

test "every deal can be won, and only by losing somebody" {
  expect solver.judge(deal(each(1..=count))) == :fair
}

test "the deals have fewer and fewer ways to win" {
  ways = seatings.map(seating => solver.winning_plans(seated(seating)).size)
  expect ways.reversed().is_sorted() and ways.first() == 13 and ways.last() == 1
}

test "a fair seating is dealt once, either as it is or as its mirror image" {
  set_time_limit(120s)
  dealt = seatings.map(seating => seated(seating))
  for start in every_seating() {
    mirror = start.swapped(:front_row).swapped(:middle_row).swapped(:back_row)
    times = dealt.count(booth => booth == start or booth == mirror)
    expect times == if solver.judge(start) is :fair { 1 } else { 0 }
  }
}
