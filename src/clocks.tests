// Examples of the clocks and the allowances.
import ./state { seated }

test "a clock runs only while its delegate has the floor" {
  var state = seated()
  state.play("speak 1; speak 2")
  state.wait(5s)
  state.play("next; chair on")
  state.wait(20s)
  expect state.show("ana", "used left") == "20000 40000"

  state.play("stop 1")
  state.wait(1h)
  expect state.show("ana", "used left") == "20000 40000"
  expect state.show("bo", "used left") == "0 60000"
}

test "used time follows a card, and a later turn has only what's left" {
  var state = seated()
  state.play("speak 1; next")
  state.wait(45s)
  state.play("remove 1; remove 2; insert 1 bo; insert 2 ana; speak 2; next")
  expect state.show("bo", "desk used") == "1 0"

  state.wait(14_999ms)
  expect state.show("ana", "desk light left") == "2 speaking 1"
  state.wait(1ms)
  expect state.show("ana", "desk light left") == "2 off 0"
}

test "each speaker is stopped at their own allowance, however late anyone looks" {
  var state = seated()
  state.play("speak 1; speak 3; next")
  state.wait(each(0s, 10s))
  state.play("next")
  state.wait(24h * 3650)
  expect state.show("ana", "light used") == "off 60000"
  expect state.show("cy", "light used") == "off 60000"
}

test "a delegate with no time left can queue once the chair gives them more" {
  var state = seated()
  state.play("speak 1; next")
  state.wait(60s)
  expect state.say("speak 1") == "error no_time_left"
  expect state.say("extend zed 10") == "error no_such_card"

  state.play("extend ana 10; speak 1; next")
  state.wait(9s)
  state.play("extend ana 5")
  state.wait(5s)
  expect state.show("ana", "light used left") == "speaking 74000 1000"
}
