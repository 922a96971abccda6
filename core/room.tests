import ./helpers { empty_tree, span, twins }
import ./mapping
import ./problem { Shortage }

test "only the holes in a span need room" {
  var (store, tree) = empty_tree(9)
  _ = mapping.make_writable(edit store, tree, span(2, 6))
  expect check_room(store, tree, span(1, 7)) succeeds
  expect check_room(store, tree, span(0, 8)) fails :no_space(Shortage { needed: 5, available: 3 })
}

test "a punch needs room for its copies, less what it gives back" {
  var (store, first, second) = twins(14)
  expect check_room_to_punch(store, second, span(0, 3), span(1, 2)) fails :no_space(Shortage {
    needed: 2,
    available: 0,
  })

  // With five blocks, it would set one fewer aside.
  expect check_room_to_punch(store, second, span(0, 5), span(1, 4)) fails :no_space(Shortage {
    needed: 1,
    available: 0,
  })

  mapping.unmap(edit store, first, span(2, 3))
  check_room_to_punch(store, second, span(0, 5), span(1, 4))
  mapping.punch(edit store, second, span(0, 5), span(1, 4))
  expect store.available == 0 and scan.count_shared(store, second, span(0, 8)) == 3
}
