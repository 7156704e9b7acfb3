import ./deals { seated }

test "one swap away from order of height, nobody need be lost" {
  expect judge(seated("ABC DEF")) == :needs_no_loss
  expect judge(seated("BAC DEF")) == :needs_no_loss
}

test "if Ada can't help being hidden there's no win, since no face fits inside her" {
  expect judge(seated("FEA DCB")) == :unwinnable
  expect winning_plans(seated("FEA DCB")).is_empty()
}
