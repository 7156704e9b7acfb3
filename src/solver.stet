// Solves a seating by playing all 4,096 games from it with `strip.play`. The driver plays by
// `moves.play_words`, which is proved to give the same game.
import ./rules { Booth, Cousin, Swap }
import ./strip { play }

pub type Plan = [Swap; 4]

// There are eight swaps, so a plan is four digits in base 8.
const plan_count = 4096

fn numbered_plan(number: Int) -> Plan {
  require 0 <= number < plan_count

  [
    Swap.all[number / 512],
    Swap.all[number / 64 % 8],
    Swap.all[number / 8 % 8],
    Swap.all[number % 8],
  ]
}

spec fn number_of(plan: Plan) -> Int {
  Int(plan[0]) * 512 + Int(plan[1]) * 64 + Int(plan[2]) * 8 + Int(plan[3])
}

// Every plan, once each. A proof can't see how a constant was made, so this type tells it.
type Catalogue { plans: List<Plan> }
  claim every plan: Plan { @plans.has(plan) }
  claim every a in 0..@plans.size {
    every b in 0..a { @plans[a] != @plans[b] }
  }

// It's made when the program is built, and every search goes through it in order.
const catalogue = Catalogue.new()

fn Catalogue.new() -> Catalogue {
  var plans = List<Plan>()
  for number in 0..plan_count {
    invariant every plan: Plan { plans.has(plan) == (number_of(plan) < number) }

    // Each candidate is new, since those that are listed all have lower numbers.
    invariant every a in 0..plans.size {
      every b in 0..a { plans[a] != plans[b] }
    }

    candidate = numbered_plan(number)
    prove every plan: Plan { (number_of(plan) == number) == (plan == candidate) }
    plans.push(candidate)
  }

  Catalogue { plans }
}

fn wins(start: Booth, plan: Plan) -> Bool {
  claim result == (play(start, plan).outcome() == :won)

  play(start, plan).outcome() is :won
}

// Returns the plans that begin with the swaps in `opening`, and win from these seats.
pub fn winning_plans(start: Booth, opening: [Swap] = []) -> List<Plan> {
  claim every plan: Plan {
    result.has(plan) == (plan.starts_with(opening) and wins(start, plan))
  }

  // No plan is listed twice.
  claim every a in 0..result.size {
    every b in 0..a { result[a] != result[b] }
  }

  catalogue.plans.filter(plan => plan.starts_with(opening) and wins(start, plan))
}

// Whether some way of playing on from `opening` wins.
pub spec fn is_winnable(start: Booth, opening: [Swap]) -> Bool {
  any plan: Plan { plan.starts_with(opening) and wins(start, plan) }
}

pub fn can_win(start: Booth, opening: [Swap]) -> Bool {
  claim result == is_winnable(start, opening)

  not winning_plans(start, opening).is_empty()
}

// Whether some way of playing on from `opening` saves this cousin, whatever it does to the rest.
pub spec fn is_savable(start: Booth, opening: [Swap], cousin: Cousin) -> Bool {
  any plan: Plan {
    plan.starts_with(opening) and play(start, plan).saves(cousin)
  }
}

pub fn can_save(start: Booth, opening: [Swap], cousin: Cousin) -> Bool {
  claim result == is_savable(start, opening, cousin)

  catalogue.plans.any(plan => plan.starts_with(opening) and play(start, plan).saves(cousin))
}

pub type Verdict =
  | fair  // It can be won, and only by losing somebody for a while.
  | unwinnable
  | needs_no_loss

pub spec fn is_fair(start: Booth) -> Bool {
  (any plan: Plan { wins(start, plan) }) and every plan: Plan {
    if wins(start, plan) { play(start, plan).loses_somebody() }
  }
}

pub fn judge(start: Booth) -> Verdict {
  claim (result is :unwinnable) == every plan: Plan { not wins(start, plan) }
  claim (result is :needs_no_loss)
    == any plan: Plan { wins(start, plan) and not play(start, plan).loses_somebody() }

  claim (result is :fair) == is_fair(start)

  plans = winning_plans(start)
  if plans.is_empty() { return :unwinnable }
  if plans.all(plan => play(start, plan).loses_somebody()) { :fair } else { :needs_no_loss }
}
