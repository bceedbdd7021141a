// The answers are proved. These tests also show that the search ends, and keeps to the heap.
import graph { Graph }

fn as_waits(needs: [List<Int>]) -> List<List<Link>> {
  needs.map(others => others.map(on => Link { on, reason: :coach }))
}

test "every way for four actions to wait has the circles that the graph library finds" {
  for pattern in 0..1 << 16 {
    needs = List.filled_by(4, at => [0, 1, 2, 3].filter(on => (pattern >> (4 * at + on)) % 2 == 1))
    expected = Graph.of_lists(needs).cycles().map(circle => circle is not none)
    expect find_circles(as_waits(needs)) == expected
  }
}

test "a circle may be very long, and what only waits on it isn't in it" {
  count = 100_000
  needs: List<List<Int>> = List.filled_by(count + 1, at => [(at + 1) % count])
  expect find_circles(as_waits(needs)) == List.filled(count, true) + [false]
}
