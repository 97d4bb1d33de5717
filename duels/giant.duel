# The backyard duel, between a giant and an imp. The giant is ahead, though it can't duck.
rounds 15
warmth 4
stamina 6
snowballs 3
starting_snowballs 1

fighter giant
  warmth 6
  stamina 4
  lacks duck

fighter imp  # It has the shared settings, and every action.

action throw
  costs 1 snowball
  costs 1 stamina
  hits for 1
  hits duck for 0
  hits rest for 2

action lob  # It drops on someone who's keeping low, and sails over anyone else.
  costs 1 snowball
  costs 1 stamina
  hits duck for 2

action duck
  costs 1 stamina

action pack
  costs 1 stamina
  gains 2 snowballs

action rest
  gains 3 stamina
