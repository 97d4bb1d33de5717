// The steps of `Mix.rounded`.
part of mix

// Two losses tie if they're within a margin of each other. A margin is a ten-millionth of a 256th.
const margins_in_a_256th = 10_000_000

// Weights that may not add up to 256 yet, and what each action has lost of its share. A loss is in
// units of which a 256th has `shares.sum()`, and it turns negative when its action gets a spare.
type Rounding { weights: [Weight; max_actions], losses: [Int; max_actions] }

// Each loss is its action's own, and is under a 256th. Together they make up the spare 256ths.
spec fn Rounding.accounts_for(self, shares: [Share; max_actions]) -> Bool {
  total = shares.sum()
  @losses.sum() == (whole - @weights.sum()) * total and every i in 0..max_actions {
    @losses[i] == shares[i] * whole - @weights[i] * total
      and -total < @losses[i] < total
      and (shares[i] > 0 or @weights[i] == 0)
  }
}

// No action got a spare ahead of an earlier one that it tied with, or of one that lost well more.
spec fn Rounding.is_fair(self, total: Int) -> Bool {
  margin = total / margins_in_a_256th
  every served in 0..max_actions {
    every passed in 0..max_actions {
      if @losses[served] < 0 <= @losses[passed] {
        extra = @losses[served] + total - @losses[passed]
        if passed < served { extra > margin } else { -extra <= longest_chain * margin }
      }
    }
  }
}

inline fn Rounding.down(shares: [Share; max_actions]) -> Rounding {
  proved require shares.sum() > 0
  claim result.accounts_for(shares)
  claim every loss in result.losses { loss >= 0 }

  total = shares.sum()
  var weights: [Weight; max_actions] = [0; max_actions], losses = [0; max_actions]
  for action in 0..max_actions {
    invariant every i in 0..max_actions { 0 <= losses[i] < total }
    invariant every i in 0..max_actions {
      if i >= action or shares[i] == 0 { weights[i] == 0 and losses[i] == 0 }
    }

    invariant every i in 0..action { losses[i] == shares[i] * whole - weights[i] * total }

    if shares[action] == 0 { continue }
    weights[action] = shares[action] * whole / total
    losses[action] = shares[action] * whole - weights[action] * total
  }

  Rounding { weights, losses }
}

inline fn Rounding.hand_out_spares(edit self, shares: [Share; max_actions]) {
  proved require @accounts_for(shares) and every loss in @losses { loss >= 0 }
  claim @weights.sum() == whole and @accounts_for(shares) and @is_fair(shares.sum())

  total = shares.sum()
  margin = total / margins_in_a_256th
  for given in @weights.sum()..whole {
    invariant given == @weights.sum() and @accounts_for(shares) and @is_fair(total)

    action = neediest(@losses, margin)

    // The losses add up to at least a 256th, and none is far above this one. So it's a real loss,
    // and its action hasn't had a spare.
    prove total <= @losses.sum() <= max_actions * (@losses[action] + longest_chain * margin)
    prove @losses[action] > 0
    @weights[action] += 1
    @losses[action] -= total
  }
}

// Each action can tie with the next, so this many ties can lie between the first and the last.
const longest_chain = max_actions - 1

// The action that lost the most, or on a tie, the first that did.
inline fn neediest(losses: [Int; max_actions], margin: Size) -> ActionId {
  claim every i in 0..result { losses[i] + margin < losses[result] }
  claim every loss in losses { loss <= losses[result] + longest_chain * margin }

  // Going backward leaves no earlier action that ties with the one that's chosen.
  var chosen = max_actions - 1, its_loss = losses[chosen]
  for action in reverse 0..max_actions - 1 {
    // Each step back can settle for a loss that's one margin smaller.
    invariant every i in action..max_actions {
      losses[i] <= its_loss + (longest_chain - action) * margin
    }

    if losses[action] + margin >= its_loss { (chosen, its_loss) = (action, losses[action]) }
  }

  chosen
}
