// The state of the game, and the ways that it can change.
import random
import ./rules/orders { deal }
import ./rules/round { Round }

pub var round = Round(deal(1)[0], random.new(Random.below(1_000_000)))
