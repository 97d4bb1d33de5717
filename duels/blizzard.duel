# A large duel, with 16 million positions. One of its actions is useless.
rounds 40
warmth 7
stamina 12
snowballs 6
starting_snowballs 1

action throw
  costs 1 snowball
  costs 1 stamina
  hits for 1
  hits duck for 0
  hits rest for 2

action lob
  costs 1 snowball
  costs 1 stamina
  hits duck for 2

action duck
  costs 1 stamina

action pack
  costs 1 stamina
  gains 2 snowballs

action rest
  gains 3 stamina

action taunt
  costs 1 stamina
  gains 1 snowball
