// The links that the tests put between a sender and a receiver or a player.

pub fn arrive_at(edit arrivals: List<List<Int>>, time: Int, sequence: Int) {
  if time >= arrivals.size { arrivals.grow_to(time + 1, []) }
  arrivals[time].push(sequence)
}
