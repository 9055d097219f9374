// The two things that chance decides about a shift. It's a port so that a test can change the bags
// and nothing else.
import ./rules/deal { Deal }

pub port Luck {
  // This decides who comes, for which train, and where they wander.
  crowd_seed() -> Int
  deal() -> Deal
}

pub data Dice {}

pub Dice is Luck {
  fn crowd_seed(self) -> Int { Random.below(1 << 30) }
  fn deal(self) -> Deal { :shuffled(Random.below(1 << 50)) }
}
