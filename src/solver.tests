import ./samples { booth }

test "one swap away from order of height, nobody need be lost" {
  expect judge(booth("ABC DEF")) == :needs_no_loss
  expect judge(booth("BAC DEF")) == :needs_no_loss
}

test "if Ada can't help being hidden there's no win, since no face fits inside her" {
  expect judge(booth("FEA DCB")) == :unwinnable
  expect winning_plans(booth("FEA DCB")).is_empty()
}
