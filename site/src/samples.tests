// The deals and the pulls that the tests share. deal.tests checks these weights.
//
//                  A B C D E F G H
//   Clover 7       1 1 1 3 1 3 1 1   Swapping F and H balances it.
//   Linden 7       1 1 3 1 3 3 1 3
//   Chestnut 7     3 2 2 1 3 1 4 4
//   Wildflower 0   2 2 4 4 5 5 1 1
import ./pull { Excess, Pull }

// Every pull in which each opposite pair differs by one of these amounts.
pub fn pulls_of(excesses: [Excess]) -> List<Pull> {
  var pulls = List<Pull>()
  for north in excesses {
    for north_east in excesses {
      for east in excesses {
        for south_east in excesses { pulls.push(Pull { north, north_east, east, south_east }) }
      }
    }
  }

  pulls
}

pub fn every_pull() -> List<Pull> { pulls_of([-4, -3, -2, -1, 0, 1, 2, 3, 4]) }

expect Set.of(every_pull()).size == 6561
