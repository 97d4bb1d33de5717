// The computer's choice for one round, and the seal that binds it to that choice.
import codec
import io
import sha256
import ./duel { Duel }
import ./mix { ActionId, Mix, whole }

// Without these random bytes, the player could hash each action to see which one is sealed.
const salt_size = 16

// No other module can make one of these, or change one.
pub type Commitment { pub readonly action: ActionId, pub readonly opening: Text }

// Draws an action from the mix, and prints its seal, which is the SHA-256 of the opening.
pub fn commit(duel: Duel, chosen: Mix) -> Commitment {
  claim if succeeds {
    chosen.weights[result.action] > 0 and io.write_stdout returned _
  }

  claim if succeeds {
    any Random.below(faces) returned roll {
      faces == 256 and result.action == chosen.pick(u8(roll))
    }
  }

  // The opening is the action's name and all of 16 fresh random bytes. That number is written out,
  // so that a change to `salt_size` can't take the claim with it.
  claim if succeeds {
    any Random.bytes(_) returned salt {
      salt.size >= 16
        and result.opening.bytes
          == duel.actions[result.action].name.bytes + [' '] + codec.hex(salt).bytes
    }
  }

  // The hash of the whole opening is printed, and nothing else that could give the choice away.
  claim if succeeds {
    io.printed() == "Sealed: {codec.hex(sha256.sha256(result.opening))}\n"
  }

  claim never uses Log

  claim Random.below.calls.size <= 1
  claim never uses Stdin

  action = chosen.pick(u8(Random.below(whole)))
  opening = "{duel.actions[action].name} {codec.hex(Random.bytes(salt_size))}"
  io.write_stdout("Sealed: {codec.hex(sha256.sha256(opening))}\n")
  Commitment { action, opening }
}
