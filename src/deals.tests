import ./samples { every_seating }
import ./solver

expect seatings.size == count

// The deals as players know them. If this disagrees with `seatings`, it's `seatings` that is wrong.
const published = """
   1 AFE BDC    2 CBD AFE    3 ADC BFE    4 DCF AEB    5 AFB DCE    6 FBE ACD    7 BFE CAD
   8 FAE BCD    9 ABE DFC   10 CBE AFD   11 BAE DCF   12 DCE BAF   13 AED BFC   14 EBD ACF
  15 ADB CFE   16 ECD ABF   17 AFC BED   18 CEB ADF   19 AFD BEC   20 EBC ADF   21 AFB CED
  22 ECF ADB   23 AEF CDB   24 EAD BCF   25 ADE FBC   26 FCE ABD   27 BFC DAE   28 DAF BEC
  29 ADE CFB   30 CFE BAD   31 BED CAF   32 BFD AEC   33 AFC DBE   34 ECF BAD   35 CBF DAE
  36 EDC ABF   37 BDC EAF   38 EDF ACB   39 CBE DAF   40 DFE ACB   41 AEB CFD   42 EFC ABD
  43 ADC EBF   44 CED BAF   45 CDF EAB   46 CFD BAE   47 BFD CAE   48 FAB CDE   49 ABE FCD
  50 FDE ABC   51 ABC EFD   52 EAC BDF   53 CBD EAF   54 DEB ACF   55 ACE FBD   56 EDF BAC
  57 AFB DEC   58 DAC BEF   59 CAB DEF   60 DAB CEF   61 AFE DBC   62 DEC BAF   63 AEF DCB
  64 FAC BDE   65 AFE CDB   66 FAD BCE   67 BAC DFE
  """

test "a deal keeps its number" {
  entries = published.words().list()
  expect entries.size == 3 * count
  for number in 1..=count {
    initials = deal(number).seats.map(sitter => sitter.cousin.title[..1]).join("")
    expect entries[3 * number - 3..3 * number] == ["{number}", initials[..3], initials[3..]]
  }
}

test "every deal can be won, and only by losing somebody" {
  expect solver.judge(deal(each(1..=count))) == :fair
}

test "no deal ever has stay as a good move" {
  expect solver.winning_plans(deal(each(1..=count))).all(plan => not plan.has(:stay))
}

test "the deals have fewer and fewer ways to win" {
  ways = seatings.map(seating => solver.winning_plans(seated(seating)).size)
  expect ways.reversed().is_sorted() and ways.first() == 13 and ways.last() == 1
}

test "a fair seating is dealt once, either as it is or as its mirror image" {
  set_time_limit(120s)
  dealt = seatings.map(seating => seated(seating))
  for start in every_seating() {
    mirror = start.swapped(:front_row).swapped(:middle_row).swapped(:back_row)
    times = dealt.count(booth => booth == start or booth == mirror)
    expect times == if solver.judge(start) is :fair { 1 } else { 0 }
  }
}
