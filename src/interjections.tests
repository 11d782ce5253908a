// Examples of offering, accepting and ending interjections.
import ./state { default_hall, seated, small_hall, with_ana_called, with_offer }

test "an accepted interjection pauses the speaker's clock, and an offer doesn't" {
  var state = with_offer()
  expect state.show("cy", "light to") == "offering ana"
  state.play("accept 1")
  state.wait(5s)
  expect state.show("ana", "light used") == "paused 10000"
  expect state.show("cy", "light to until") == "interjecting ana 25000"

  state.play(each("stop 3", "remove 3"))
  state.wait(2s)
  expect state.show("ana", "light used") == "speaking 12000"
  expect state.show("cy", "light turns used") == "off 0 0"
}

test "the speaker's clock starts again at the moment that an interjection is cut off" {
  var state = with_offer()
  state.play("accept 1 3")
  state.wait(40s)
  expect state.show("ana", "light used") == "speaking 35000"
  expect state.show("cy", "light") == "off"
}

test "interjecting doesn't cost a place in the queue" {
  var state = with_offer()
  state.play("speak 3; speak 5; accept 1; stop 3")
  expect state.show("cy", "light place") == "waiting 1"
}

test "a delegate with no time left can still interject" {
  var state = seated(Setup { ..default_hall, allowance: 1000 }, count: 3)
  state.play("speak 3")
  expect state.say("next") == "ok cy"
  state.wait(2s)
  expect state.say("speak 3") == "error no_time_left"

  state.play("extend ana 60; speak 1")
  expect state.say("next") == "ok ana"
  state.play("interject 3; accept 1")
  expect state.lights("ana") == "paused"
  expect state.show("cy", "light to turns used left") == "interjecting ana 1 1000 0"
}

test "a delegate can leave the queue while offering, and join it while interjecting" {
  var state = seated(default_hall, count: 3)
  state.play("speak 1")
  expect state.say("next") == "ok ana"
  state.play("speak 3; interject 3; withdraw 3")
  expect state.show("cy", "light to place") == "offering ana -"
  state.play("accept 1; speak 3")
  expect state.show("cy", "light place") == "interjecting 1"
  state.play("stop 3")
  expect state.show("cy", "light place turns") == "waiting 1 0"
}

test "an offer that's declined or taken back can't be accepted" {
  var state = with_offer()
  expect state.say("interject 3") == "error already_offering"
  state.play(each("decline 1", "decline 1 3", "stop 3", "remove 3"))
  expect state.say("accept 1") == "error no_offer"
}

test "offers and interjections end with their speech" {
  var state = with_offer()
  state.play("accept 1; interject 5; {each("stop 1", "remove 1")}")
  expect state.show("cy", "light") == "off"
  expect state.show("ed", "light") == "off"
  expect state.say("interject 5") == "error no_speaker"
}

test "an offer lapses when the speaker's time runs out" {
  var state = with_offer()
  state.wait(50s)
  expect state.show("cy", "light") == "off"
  expect state.say("accept 1") == "error not_speaking"
}

test "an interjection needs no channel but the speaker's, who gets it back" {
  var state = with_ana_called(Setup { ..small_hall, microphones: 2 })
  state.play("chair on; interject 2; accept 1; speak 3")
  expect state.say("status").lines().has("chair on")
  expect state.lights("ana bo") == "paused interjecting"
  expect state.say("next") == "error no_channel"

  state.play("stop 2")
  expect state.lights("ana bo") == "speaking off"
}

test "a speech holds one channel, paused or not" {
  var state = with_ana_called(Setup { ..small_hall, microphones: 3 })
  state.play("interject 2; accept 1; speak 3")
  expect state.say("next") == "ok cy"
  state.play("interject 4 3; accept 3; speak 2")
  expect state.say("next") == "error no_channel"
  expect state.lights("ana bo cy di") == "paused interjecting paused interjecting"

  state.wait(15s)
  expect state.lights("ana bo cy di") == "speaking waiting speaking off"
}

test "an interjector who is called needs a channel of their own, since the speaker resumes" {
  var state = with_ana_called(Setup { ..small_hall, microphones: 2 })
  state.play("speak 2; interject 2; accept 1")
  expect state.say("next") == "error no_channel"
  expect state.lights("ana bo") == "paused interjecting"
}

test "a paused speaker can decline an offer, and can end their speech" {
  var state = with_ana_called(Setup { ..small_hall, microphones: 2 })
  state.play("interject 2; accept 1; interject 3; decline 1; speak 4")
  expect state.lights("ana bo cy") == "paused interjecting off"

  state.play(each("stop 1", "remove 1"))
  expect state.lights("ana bo") == "off off"
  expect state.say("next") == "ok di"
}

test "a paused speaker's microphone is closed, so the interjector can use their channel" {
  var state = seated(Setup { ..small_hall, allowance: 1000, interjection: 2000 })
  state.play("speak 1; next; interject 2; accept 1; speak 3")
  state.wait(1900ms)
  expect state.show("ana", "light used") == "paused 0"

  // If Ana's microphone were still open, there would be no channel for Cy.
  expect state.say("next") == "ok cy"
}

test "a friend who keeps offering can't keep a speaker on the floor" {
  var state = with_ana_called(Setup { ..small_hall, allowance: 1000, interjection: 2000 })

  // Her one second and three interjections take seven seconds.
  for _ in 0..7 {
    _ = state.say("interject 2")
    _ = state.say("accept 1")
    state.wait(1s)
  }

  expect state.show("ana", "light used left") == "off 1000 0"
}

test "an interjection counts however soon it ends, and an offer past the limit still stands" {
  var state = with_ana_called(Setup { ..small_hall, allowance: 1000, interjection: 2000 })
  for _ in 0..3 { state.play("interject 2; accept 1; stop 2") }

  state.play("interject 2")
  expect state.say("accept 1") == "error too_many_interjections"
  expect state.lights("ana bo") == "speaking offering"

  state.wait(1s)
  expect state.lights("ana bo") == "off off"
  expect state.show("ana", "used left") == "1000 0"
}

test "only accepted offers count, and only a new speech begins the count again" {
  var state = with_ana_called(Setup { ..small_hall, microphones: 4, max_interjections: 1 })
  state.play("interject 2; decline 1; interject 2; stop 2; interject 2; accept 1; interject 3")
  expect state.say("accept 1") == "error already_interrupted"
  state.play("remove 2; extend ana 60")
  expect state.say("accept 1") == "error too_many_interjections"

  state.play("stop 1; speak 1")
  expect state.say("next") == "ok ana"
  state.play("interject 3; accept 1")
}

test "an interjection counts though its interjector is called, and each speech has its own count" {
  var state = with_ana_called(Setup { ..small_hall, microphones: 3, max_interjections: 1 })
  state.play("speak 2; interject 2; accept 1")
  expect state.say("next") == "ok bo"
  expect state.lights("ana bo") == "speaking speaking"

  state.play("interject 3 1")
  expect state.say("accept 1") == "error too_many_interjections"
  state.play("interject 4 2; accept 2")
}

test "with no interjections permitted, any other refusal comes first" {
  var state = with_ana_called(Setup { ..small_hall, microphones: 4, max_interjections: 0 })
  expect state.say("accept 1") == "error no_offer"
  state.play("interject 2")
  expect state.say("accept 1") == "error too_many_interjections"
  state.play("decline 1; interject 2; interject 3")

  expect state.say("accept 1") == "error which_desk"
  expect state.say("accept 1 4") == "error no_offer"
  expect state.say("accept 1 7") == "error no_card"
  expect state.say("accept 1 10") == "error no_such_desk"
  expect state.say("accept 2") == "error not_speaking"
}

test "with several speakers or offers, a desk has to be named" {
  var state = with_offer(Setup { ..small_hall, microphones: 9 })
  state.play("speak 4; next")
  expect state.say("interject 5") == "error which_desk"
  expect state.say("interject 5 2") == "error no_speaker"
  expect state.say("interject 4 1") == "error already_speaking"

  state.play("interject 5 1")
  expect state.say("accept 1") == "error which_desk"
  expect state.say("accept 4 5") == "error no_offer"
  state.play("accept 1 5")
  expect state.say("accept 1 3") == "error already_interrupted"

  state.wait(5s)
  expect state.show("ana", "light used") == "paused 10000"
  expect state.show("di", "light used") == "speaking 5000"
}
