fn parcel(source: Size, window: Int) -> Parcel<Int> { Parcel { source, window, contents: 0 } }

test "a window closes when the last source's marker reaches it, and that's reported once" {
  var inbox = Inbox<Int>.new(3, 4, 4)
  inbox.mark(0, 5)
  inbox.mark(2, last_window)
  expect inbox.collect() is none

  expect inbox.offer(parcel(1, 0)) is none
  inbox.mark(1, 2)
  expect inbox.collect() == Delivery { parcels: [parcel(1, 0)], closed_through: 2 }
  expect inbox.collect() is none

  inbox.mark(1, 9)
  expect inbox.collect() == Delivery<Int> { parcels: [], closed_through: 5 }
}

test "a full inbox hands a parcel back, but still takes markers" {
  var inbox = Inbox<Int>.new(1, 1, 4)
  expect inbox.offer(parcel(0, 0)) is none
  inbox.mark(0, 0)
  expect inbox.offer(parcel(0, 1)) == parcel(0, 1)
  expect inbox.collect() == Delivery { parcels: [parcel(0, 0)], closed_through: 0 }
  expect inbox.offer(parcel(0, 1)) is none
}

test "a source that's well ahead gets a quarter of the queue, and the others get all of it" {
  var inbox = Inbox<Int>.new(2, 8, 8)
  for _ in 0..2 { expect inbox.offer(parcel(0, 2)) is none }
  expect inbox.offer(parcel(0, 2)) == parcel(0, 2)
  for queued in 2..8 {
    expect inbox.is_worth_collecting() == (queued >= 6)
    expect inbox.offer(parcel(1, 1)) is none
  }

  expect inbox.offer(parcel(1, 1)) == parcel(1, 1)
}

test "a source that's too far ahead waits for the slowest" {
  var inbox = Inbox<Int>.new(2, 9, 2)
  expect inbox.offer(parcel(0, 1)) is none
  expect inbox.offer(parcel(0, 2)) == parcel(0, 2)
  inbox.mark(0, 1)
  inbox.mark(1, 0)
  expect inbox.offer(parcel(0, 2)) is none
}

test "the windows that a grace keeps open don't count as being ahead" {
  var inbox = Inbox<Int>.new(2, 4, 3, grace_windows: 10)
  expect inbox.offer(parcel(0, 13)) == parcel(0, 13)
  expect inbox.offer(parcel(0, 12)) is none
  expect inbox.offer(parcel(0, 12)) == parcel(0, 12)
  for window in [11, 0, 5] { expect inbox.offer(parcel(0, window)) is none }
}

test "the longest grace lets the last window in while the first is open" {
  var inbox = Inbox<Int>.new(1, 2, each(1, Int.max_value()), grace_windows: Int.max_value())
  for window in [last_window, 0] { expect inbox.offer(parcel(0, window)) is none }
}
