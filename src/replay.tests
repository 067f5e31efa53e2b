import ../share/line { Footpath }
import ../share/notice { Effect, between, canceled, closed, delay_to, delayed }
import ./fixtures { asok, nana, thong_lo }
import ./planner { commute, notices_of, small_line }

// The numbers of the notices that are blamed. The commute is usually on Boat 2.
fn blamed(effects: [Effect], line: Line = small_line()) -> List<Int> {
  run(line, notices_of(effects), commute()).causes.map(it => it.number)
}

test "notices about other boats and piers aren't blamed" {
  expect blamed([closed(asok), canceled(1), delayed(3, 5)]) == []
  expect blamed([closed(asok), canceled(1), delayed(2, 5), canceled(3)]) == [3]
}

test "each notice in a chain is blamed" {
  expect blamed([delayed(3, 5), canceled(2)]) == [1, 2]
  expect blamed([closed(thong_lo, between("07:35", "07:40")), delayed(2, 1)]) == [1, 2]
  expect blamed([delayed(2, 3), delayed(2, 3)]) == [1, 2]
}

test "of two notices that would each be enough, both are blamed" {
  expect blamed([canceled(2), closed(asok), closed(nana, between("07:00", "07:20"))]) == [1, 3]
  expect blamed([closed(nana), closed(thong_lo)]) == [1, 2]
  expect blamed([delayed(2, 20), canceled(2)]) == [1, 2]
}

test "a notice whose effect is lost in a larger one isn't blamed" {
  expect blamed([delayed(2, 5), canceled(2)]) == [2]
  expect blamed([closed(nana), canceled(2)]) == [1]
}

test "a notice that another undoes isn't blamed, and nor is that one if the trip is as usual" {
  expect blamed([canceled(1), delayed(1, 8)]) == []
  expect blamed([canceled(1), delayed(1, 8), delayed(2, 2)]) == [1, 3]
}

test "a closed pier on the way is only blamed if the rider would have walked to it" {
  line = Line { ..small_line(), footpaths: [Footpath { from: nana, to: asok, minutes: 5 }] }
  shut = closed(nana, between("07:15", "07:20"))
  expect blamed([closed(asok), canceled(2)], line) == [2]
  expect blamed([closed(asok), shut]) == [2]
  expect blamed([closed(asok), shut], line) == [1, 2]
}

test "a closure that the boats would miss doesn't hide their cancellations" {
  both_late = delay_to(:numbered([2, 3]), 20)
  shut = closed(nana, between("07:15", "07:35"))
  expect blamed([both_late, canceled(2), canceled(3), shut]) == [2, 3, 4]
}

test "a rider who was told to take a late boat is told that it's canceled" {
  expect blamed([delayed(1, 20), delayed(2, 10)]) == [1, 2]
  expect blamed([delayed(1, 20), delayed(2, 10), canceled(1)]) == [2, 3]
}
