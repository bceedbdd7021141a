// The five players, and where they stand.
import ./court { Spot }

pub type Player = Int where 1 <= it <= 5

pub const players: [Player; 5] = [1, 2, 3, 4, 5]

// A player's name or a play's title, which may be empty. It's written to the sheets as it is.
pub type Name = Text
  where not it.chars.any(char => Int(char) is 0..=31 | 127..=159), "can't have control characters"

pub data Formation { spots: [Spot; 5] }

// Everyone is outside the three-point line.
pub fn Formation.five_out() -> Formation {
  Formation {
    spots: [
      Spot { x: 0, y: 13 },
      Spot { x: 9, y: 9 },
      Spot { x: -9, y: 9 },
      Spot { x: 11, y: 2 },
      Spot { x: -11, y: 2 },
    ],
  }
}

pub fn Formation.spot(self, player: Player) -> Spot { @spots[player - 1] }

pub fn Formation.place(edit self, player: Player, spot: Spot) { @spots[player - 1] = spot }

pub fn Formation.flipped(self) -> Formation {
  [one, two, three, four, five] = @spots
  Formation {
    spots: [one.flipped(), two.flipped(), three.flipped(), four.flipped(), five.flipped()],
  }
}
