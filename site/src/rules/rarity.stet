// The playground's words for how much a kind is wanted.
import ./kinds { Kind }
import ./school { School }

pub table Rarity | label: Str {
  common         | "Common"
  liked          | "Liked"
  prized         | "Prized"
  treasure       | "Treasure"
}

pub table rarity_at(going_rate: Int) -> Rarity {
  ..=9    => :common
  10..=19 => :liked
  20..=34 => :prized
  else    => :treasure
}

// How many children think that a kind is worth this price, whether or not they have the money.
pub fn admirers(school: School, kind: Kind, price: Int) -> Int {
  school.children.count(child => child.worth_of(kind) >= price)
}

expect [9, 10, 19, 20, 34, 35].map(rate => rarity_at(rate))
  == [Rarity.common, :liked, :liked, :prized, :prized, :treasure]
