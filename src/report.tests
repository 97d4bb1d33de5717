import ./duel { Fighter, Position }
import ./findings { Weakest }
import ./solver { Worth }

test "a gain that's only noise isn't traced to a position" {
  fighter = Fighter { warmth: 1, stamina: 0, snowballs: 0 }
  weakest = Weakest { gain: 1e-15, position: Position { round: 1, me: fighter, rival: fighter } }
  start = Worth { value: 0.0, secured: 1e-15 }
  solved = Solved { mixes: [], start, findings: Findings { weakest } }
  expect rounding(solved).ends_with("  0.000000 from the start\n  0.000000 at most\n")
}
