test "a ring keeps its order and its capacity as its indices wrap" {
  var ring = Ring(3, 4_294_967_294)
  for operation in 0..3 { ring.push(operation) }
  expect ring.head == 4_294_967_294 and ring.tail == 1
  expect ring.used() == 3 and ring.is_full()

  for operation in 0..3 { expect ring.pop() == operation and not ring.is_full() }
  expect ring.head == 1 and ring.used() == 0 and ring.pop() is none
}

test "the largest ring isn't full when it's empty" {
  var ring = Ring(4_294_967_295, each(0, 4_294_967_295))
  expect not ring.is_full() and ring.pop() is none
}
