// What the designer is told about a solved duel.
import ./duel { Duel }
import ./mix { packed_size }
import ./numbering { Numbering }
import ./solver { Solved }

pub fn text(duel: Duel, numbers: Numbering, solved: Solved) -> Text {
  """
    Solved {numbers.position_count().with_noun("position")}, and stored each mix in {packed_size(duel.actions.size)} bytes.

    What a perfect opponent could gain from the rounding, where a win is 1 and a loss is -1:
      {solved.start.gain().to_fixed(6)} from the start

    """
}
