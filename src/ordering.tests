import ./helpers { passage_of }
import ./story { english }

// Each passage takes five lines with one choice or none, and one more for each other choice.
fn order_of(targets: [List<Size>], length: pages.Length) -> List<Size> {
  page_order(targets.map(each_one => passage_of("A", each_one)), length, english)
}

test "linked passages wait, and keep their order" {
  expect order_of([[1, 2], [], [], [], [0], []], 40) == [0, 3, 5, 1, 2, 4]
}

test "if all that wait are linked, the earliest begins the next spread" {
  expect order_of([[1, 2, 3], [2], [], []], 40) == [0, 1, 3, 2]
}

test "a linked passage can come next if its heading would fall overleaf" {
  expect order_of([[1], [1, 1], []], 14) == [0, 1, 2]
  expect order_of([[1], [1, 1], []], 15) == [0, 2, 1]
}

test "a linked passage waits if its heading would fall on the facing page" {
  expect order_of([[], [2], [], []], 10) == [0, 1, 3, 2]
}
