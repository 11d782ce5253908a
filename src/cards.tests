// Examples of issuing and moving cards.
import ./state { default_hall, seated }

test "a card moves to another desk" {
  var state = seated()
  state.play("remove 1")
  expect state.show("ana", "side desk") == "government -"
  state.play("insert 9 ana")
  expect state.show("ana", "side desk") == "government 9"
}

test "a card is in one desk, and a desk holds one card" {
  var state = seated()
  expect state.say("insert 7 ana") == "error card_in_use"
  state.play("remove 1")
  expect state.say("insert 2 ana") == "error desk_in_use"
  expect state.say("remove 1") == "error no_card"
}

test "only the hall's desks and the issued cards exist" {
  var state = seated()
  state.play("remove 1")
  expect state.say("insert {each(0, 10)} ana") == "error no_such_desk"
  expect state.say("remove 10") == "error no_such_desk"
  expect state.say("insert 1 zed") == "error no_such_card"
}

test "a refused insert gives the first reason that applies" {
  var state = seated(default_hall, count: 3)
  state.play("remove 3")
  expect state.refusal("insert 41 zed") == "error no_such_desk"
  expect state.refusal("insert 2 zed") == "error no_such_card"
  expect state.refusal("insert 2 ana") == "error card_in_use"
  expect state.refusal("insert 2 bo") == "error card_in_use"
  expect state.refusal("insert 2 cy") == "error desk_in_use"
}

test "a card can have a command's name, and a desk's number can begin with a zero" {
  var state = seated(default_hall, count: 3)
  state.play("issue next crossbench; insert 040 next; speak 40")
  expect state.line("next") == "next next"
  expect state.say("call next") == "ok next"
  expect state.line("next") == "next -"
}
