test "a heavy request leaves room for light ones, and a connection that leaves frees all of its own" {
  var calls = new(800)
  expect calls.let_in(1, 700, :heavy) and calls.is_crowded_by(1)
  expect not calls.let_in(2, 50, :heavy) and calls.let_in(2, 100, :light)
  expect not calls.let_in(2, 1, :light) and not calls.is_crowded_by(2)

  calls.let_out(1, 300)
  expect calls.could_stay(100) and not calls.could_stay(101)

  calls.leave(1)
  calls.let_out(1, 400)
  expect calls.used == 100
}

test "slow calls get three quarters of the room, for as long as they stay" {
  with Room = new(800) {
    first = Room.stay(500)
    expect first is not none and Room.stay(101) is none and Room.stay(100) is not none

    _ = take first
    expect Room.stay(600) is not none
  }
}
