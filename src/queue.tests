// Examples of joining and leaving the queue.
import ./state { seated }

test "each side has its own queue, in the order of asking" {
  var state = seated()
  state.play("speak 3; speak 6; speak 1")
  expect state.show("cy", "light place") == "waiting 1"
  expect state.show("flo", "light place") == "waiting 1"
  expect state.show("ana", "light place") == "waiting 2"
  expect state.show("bo", "light place") == "off -"
  expect state.say("status").lines().has("next flo")
}

test "pressing again keeps a place, and withdrawing loses it" {
  var state = seated()
  state.play("speak 1; speak 2")
  expect state.say("speak 1") == "error already_waiting"
  expect state.show("ana", "place") == "1"

  state.play("withdraw 1")
  expect state.say("withdraw 1") == "error not_waiting"
  state.play("speak 1")
  expect state.show("ana", "place") == "2"
}

test "a place follows its card, and doesn't stay with the desk" {
  var state = seated()
  state.play("speak 1; speak 2; remove 1; remove 6; insert 1 flo")
  expect state.show("ana", "desk place") == "- 1"
  expect state.show("flo", "desk place") == "1 -"
  expect state.say("status").lines().has("next bo")

  state.play("insert 9 ana")
  expect state.show("ana", "desk place") == "9 1"
  expect state.say("status").lines().has("next ana")
}
