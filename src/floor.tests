// Examples of giving the floor, by `next` and by `call`.
import ./state { default_hall, seated, with_ana_called, with_timed_speech }

// ## The floor

test "the sides take turns, and one with nobody waiting is passed over" {
  var state = seated()
  state.play("speak 4; speak 5; speak 3; speak 1; speak 2; speak 6")
  expect state.hear_everyone() == "ana ed di bo cy flo"

  state.play("speak 1; speak 3")
  expect state.hear_everyone() == "cy ana"
}

test "those who have had fewer turns go first" {
  var state = seated()
  state.play("speak 1; next; stop 1; speak 1; next; stop 1; speak 2; next; stop 2")
  state.play("speak 1; speak 2; speak 6")
  expect state.show("ana", "turns place") == "2 3"
  expect state.hear_everyone() == "flo bo ana"
}

test "moving to another desk doesn't make anyone a first-time speaker" {
  var state = seated()
  state.play("speak 1; next; remove 1; insert 9 ana; speak 9; speak 2")
  expect state.hear_everyone() == "bo ana"
}

test "a delegate whose card is out doesn't hold up their side" {
  var state = seated()
  state.play("speak 1; next; stop 1; speak 1; speak 2; remove 2")
  expect state.hear_everyone() == "ana"
  expect state.show("bo", "light place") == "waiting 1"
}

test "the last channel is the chair's, whether or not it's in use" {
  var state = seated()
  state.play("chair {each("on", "off")}; speak 1; speak 2; speak 3; next; next")
  expect state.say("next") == "error no_channel"
  expect state.show("bo", "light place turns") == "waiting 1 0"

  state.play("chair on")
  expect state.say("status").lines().has("chair on")
  expect state.show("ana", "light") == "speaking"
  expect state.show("cy", "light") == "speaking"

  state.play(each("stop 1", "remove 1"))
  expect state.show("ana", "light") == "off"
  expect state.say("next") == "ok bo"
}

test "a speaker can't queue, and a listener can't stop" {
  var state = seated()
  state.play("speak 1; next")
  expect state.say("speak 1") == "error already_speaking"
  expect state.say("stop 2") == "error not_speaking"
}

// ## Calling by name

test "the chair can call a delegate who didn't ask first, and the others keep their places" {
  var state = seated(default_hall)
  state.play("speak 1; speak 2; speak 3")
  expect state.say("call bo") == "ok bo"
  expect state.show("bo", "light turns place") == "speaking 1 -"
  expect state.show("ana", "light place") == "waiting 1"
  expect state.line("next") == "next cy"
  expect state.say("next") == "ok cy"
  expect state.say("next") == "ok ana"
}

test "a call can be for any side, and the turn passes to the side that follows it" {
  var state = seated(default_hall)
  state.play("speak 1; speak 3; speak 4")
  expect state.line("next") == "next ana"
  expect state.say("call cy") == "ok cy"
  expect state.line("next") == "next di"
  expect state.say("next") == "ok di"
  expect state.say("next") == "ok ana"
}

test "a call is only for a delegate who is waiting at a desk" {
  var state = seated(default_hall)
  expect state.refusal("call zed") == "error no_such_card"
  expect state.refusal("call ana") == "error not_waiting"

  state.play("speak 1; remove 1")
  expect state.refusal("call ana") == "error no_card"
  expect state.show("ana", "place") == "1"

  state.play("insert 7 ana")
  expect state.say("CALL Ana") == "ok ana"
  expect state.refusal("CALL Ana") == "error already_speaking"
}

test "a call needs a free channel" {
  var state = seated(Setup { ..default_hall, microphones: 2 })
  state.play("speak 1; speak 3")
  expect state.say("call cy") == "ok cy"
  expect state.refusal("call ana") == "error no_channel"
  expect state.show("ana", "light place") == "waiting 1"

  state.play("stop 3")
  expect state.say("call ana") == "ok ana"
}

test "a speech that a call starts takes the timing in force" {
  var state = seated(default_hall)
  state.play("timing 2 1 0; speak 4")
  state.wait(137ms)
  expect state.say("call di") == "ok di"
  state.wait(1h)
  expect state.story("di") == [
    "137 light=speaking turns=1 used=0 left=180000 remaining=2000",
    "1137 light=speaking turns=1 used=1000 left=179000 remaining=1000 warning=on",
    "2137 light=off turns=1 used=2000 left=178000",
  ]
}

test "a call ends its delegate's interjection or offer" {
  var state = with_ana_called(default_hall)
  state.play("speak 3; interject 3")
  if each(true, false) {
    state.play("accept 1")
    expect state.lights("ana") == "paused"
  }

  expect state.say("call cy") == "ok cy"
  expect state.lights("ana cy") == "speaking speaking"
  expect state.show("cy", "to until place") == "- - -"
}

test "a call can't put a repeat speaker ahead of a first-time speaker at a desk on their side" {
  var state = with_ana_called(default_hall)
  state.play("stop 1; speak 1; speak 2; speak 3")
  expect state.refusal("call ana") == "error first_timer_waiting"

  // Cy is a first-time speaker too, but on another side.
  state.play(each("call bo", "withdraw 2", "remove 2"))
  expect state.say("call ana") == "ok ana"
}

test "a call can put a repeat speaker ahead of one who has had fewer turns" {
  var state = with_ana_called(default_hall)
  state.play("stop 1; speak 1; next; stop 1; speak 2; next; stop 2; speak 2; speak 1")
  expect state.show("ana", "turns place") == "2 2"
  expect state.say("call ana") == "ok ana"
  expect state.show("bo", "turns place") == "1 1"
}

test "a refused call gives the first reason that applies" {
  var state = with_ana_called(Setup { ..default_hall, microphones: 2 })
  state.play("stop 1; speak 1; speak 2; speak 3; call cy; interject 4; accept 3")
  expect state.refusal("call cy") == "error already_speaking"
  expect state.refusal("call di") == "error not_waiting"
  expect state.refusal("call ana") == "error no_channel"

  state.play("remove 1; remove 4")
  expect state.refusal("call di") == "error not_waiting"
  expect state.refusal("call ana") == "error no_card"
}

test "a call begins a new speech, with no grace and no interjections counted" {
  var state = with_timed_speech("6 0 2", Setup { ..default_hall, max_interjections: 1 })
  state.wait(2s)
  state.play("grace 1 60; interject 2; accept 1; stop 1; speak 1; call ana")
  expect state.show("ana", "turns used remaining") == "2 2000 6000"
  expect state.say("interject 2") == "error protected_time"

  state.wait(2s)
  state.play("interject 2; accept 1; stop 2; interject 2")
  expect state.say("accept 1") == "error too_many_interjections"
}
