// Makes tubes from pairs of a denomination and a count, for other modules' tests too.
pub fn holding(coins: [(Int, Int)], capacity: Capacity = 1000) -> List<Tube> {
  coins.map(((denomination, count)) => {
    var tube = Tube.empty(TubeSize { denomination, capacity })
    expect tube.receive(count) == 0
    tube
  })
}

expect holding([(20, 3)], 10)[0].room() == 7
