// The computer's choice for one round, and the seal that binds it to that choice.
import codec
import io
import sha256
import ./duel { Duel }
import ./mix { ActionId, Mix, whole }

// Without these random bytes, the player could hash each action to see which one is sealed.
const salt_size = 16

// No other module can make one of these, or change one.
pub type Commitment { pub readonly action: ActionId, pub readonly opening: Text }

// Draws an action from the mix, and prints its seal, which is the SHA-256 of the opening.
pub fn commit(duel: Duel, chosen: Mix) -> Commitment {
  claim if succeeds {
    chosen.weights[result.action] > 0 and io.write_stdout returned _
  }

  claim if succeeds {
    any Random.below(faces) returned roll {
      faces == 256 and result.action == chosen.pick(u8(roll))
    }
  }

  claim Random.below.calls.size <= 1
  claim never uses Stdin

  action = chosen.pick(u8(Random.below(whole)))
  opening = "{duel.actions[action].name} {codec.hex(Random.bytes(salt_size))}"
  io.write_stdout("Sealed: {codec.hex(sha256.sha256(opening))}\n")
  Commitment { action, opening }
}
