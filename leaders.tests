test "the leaders are the best that were offered, once each" {
  var leaders = Leaders.new(3)
  offers: List<(i128, List<Size>)> = [(5, [1, 2]), (4, [0]), (5, [1, 2]), (5, [0, 3]), (5, [7])]
  for (score, description) in offers { leaders.offer(Leader { score, size: 20, description }) }
  expect leaders.list.map(leader => leader.description) == [[7], [0, 3], [1, 2]]
  expect leaders.could_admit(5) and not leaders.could_admit(4)
}

test "a tie goes to the shorter description, and then to the smaller group" {
  var leaders = Leaders.new(3)
  offers: List<(Int, List<Size>)> = [(10, [0, 1]), (90, [0]), (30, [2]), (30, [1])]
  for (size, description) in offers { leaders.offer(Leader { score: 5, size, description }) }
  expect leaders.list.map(leader => leader.description) == [[1], [2], [0]]
}
