import ../rules/grid { Room }
import ../rules/helpers { position_of, stack }
import ../rules/lap { blow }

// The sandwich is turned over, and then its top takes a short cut to the junction in room 202.
fn sample_trails() -> List<Trail> {
  position = position_of("/h/.. 7D..7 .v../ .7.7.")
  trails(position.board, position.sandwich, blow(position.board, position.sandwich))
}

test "the layers pass each desk together, stacked as the lap says" {
  desk = each(your_desk, basement_desk)
  all = sample_trails()
  seen = all.map(trail => trail.at(all[0].arrival_at(desk))).sorted_by(it => it.lane)
  expect seen.all(it => (it.point - desk).length() < 0.001)
  expect seen.map(it => it.filling) == stack("cheese on tomato on pickle on toast")
}

test "only the layers that take the long way round have strands there" {
  far_room = middle_of(Room.numbered(304))
  passing =
    sample_trails().filter(it => it.strand().any(point => (point - far_room).length() < 20.0))
  expect passing.map(trail => trail.filling) == [:tomato, :cheese, :pickle]
}

test "no layer jumps, and no strand has a gap" {
  trail = sample_trails()[each(0..4)]
  for step in 0..1500 {
    time = F64(step) * 5.0
    (before, after) = (trail.at(time), trail.at(time + 5.0))
    expect (after.point - before.point).length() < 12.0 and (after.lane - before.lane).abs() < 0.5
  }

  strand = trail.strand()
  for index in 1..strand.size { expect (strand[index] - strand[index - 1]).length() < 8.0 }
}
