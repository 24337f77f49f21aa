test "a sector is free again once all of its bytes are dead" {
  var ledger = Ledger.new(1, 100)
  expect ledger.allocate(30) == 0
  ledger.charge(0, 50)
  expect ledger.allocate(1) is none

  expect not ledger.refund(0, 30)
  expect ledger.room(0) == 50 and ledger.free_bytes == 50 and ledger.free_sectors() == 0
  expect ledger.refund(0, 50)
  expect ledger.free_bytes == 100 and ledger.free_sectors() == 1
  expect ledger.allocate(1) == 0 and ledger.room(0) == 99
}

test "sectors that were freed are used again, newest first, before any that were never used" {
  var ledger = Ledger.new(4, 100)
  for sector in 0..3 { expect ledger.allocate(10) == sector }
  expect ledger.refund(0, 10) and ledger.refund(1, 10)
  expect ledger.free_sectors() == 3

  for sector in [1, 0, 3] { expect ledger.allocate(10) == sector }
  expect ledger.allocate(10) is none and ledger.free_sectors() == 0
}

test "the roomiest sector is never a free one or a full one" {
  var ledger = Ledger.new(4, 100)
  expect ledger.roomiest() is none
  for bytes in [100, 20, 70] { expect ledger.allocate(bytes) is not none }
  expect ledger.roomiest() == 1 and ledger.roomiest_except(1) == 2

  _ = ledger.refund(1, 20)
  expect ledger.roomiest() == 2 and ledger.roomiest_except(2) is none
}

test "the finest sector is one that still has fragments" {
  var ledger = Ledger.new(3, 100)
  for bytes in [100, 20, 70] { expect ledger.allocate(bytes) is not none }
  expect ledger.finest() is none
  ledger.set_largest_fragment(1, 14)
  ledger.set_largest_fragment(2, 29)
  expect ledger.finest() == 1

  _ = ledger.refund(1, 20)
  expect ledger.finest() == 2
}
