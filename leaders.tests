test "the leaders are the best that were offered, once each" {
  var leaders = Leaders.new(3)
  offers: List<(i128, List<Size>)> = [(5, [1, 2]), (4, [0]), (5, [1, 2]), (5, [0, 3]), (5, [7])]
  for (score, description) in offers { leaders.offer(Leader { score, description }) }
  expect leaders.list.map(leader => leader.description) == [[7], [0, 3], [1, 2]]
  expect leaders.could_admit(5) and not leaders.could_admit(4)
}
