// Examples of timed speeches: the limit, the warning, protected time and grace.
import ./state { TestState, default_hall, seated, with_timed_speech }

test "the next line ends with the timing while it's set" {
  var state = seated(default_hall)
  state.play("timing 4 1 0; speak 1")
  expect state.line("next") == "next ana limit=4000 warn=1000 protect=0"
  state.play("timing 86400 86400 86400")
  expect state.line("next") == "next ana limit=86400000 warn=86400000 protect=86400000"
  state.play("TIMING Off")
  expect state.line("next") == "next ana"
}

test "a reset leaves the timing as it is" {
  var state = seated(default_hall)
  state.play("timing 5 5 5; reset")
  expect state.line("next") == "next - limit=5000 warn=5000 protect=5000"
}

test "setting the timing is an event, if that changes it" {
  var state = TestState.new(default_hall)
  state.play("timing off; timing 1 0 1; timing 1 0 1; timing off")
  expect state.say("since 0").lines()[1..]
    == ["1 0 next - limit=1000 warn=0 protect=1000", "2 0 next -"]
}

test "a speech ends at its limit, and its speaker keeps the rest of their allowance" {
  var state = with_timed_speech("4 0 0")
  state.play("interject 3")
  state.wait(3999ms)
  expect state.show("ana", "light left remaining") == "speaking 176001 1"
  state.wait(each(1ms, 24h * 3650))
  expect state.show("ana", "light used left remaining") == "off 4000 176000 -"
  expect state.show("cy", "light") == "off"

  state.play("speak 1; speak 2")
  expect state.hear_everyone() == "bo ana"
}

test "each speech has a whole limit, or what's left of the allowance if that's less" {
  var state = with_timed_speech("4 0 0", Setup { ..default_hall, allowance: 9500 })
  for remaining in ["4000", "4000", "1500"] {
    expect state.show("ana", "remaining") == remaining
    state.wait(5s)
    _ = state.say("speak 1")
    _ = state.say("next")
  }

  expect state.show("ana", "light turns used left") == "off 3 9500 0"
}

test "a speech keeps the timing that it began with, or stays untimed" {
  var state = with_timed_speech("4 0 0")
  state.play("timing off; speak 2; next; timing 2 0 0; speak 3; next; timing 9 0 0")
  expect ["ana", "bo", "cy"].map(card => state.show(card, "remaining")) == ["4000", "-", "2000"]
  state.wait(1h)
  expect ["ana", "bo", "cy"].map(card => state.show(card, "used")) == ["4000", "180000", "2000"]

  state.play("timing off; speak 1; next")
  state.wait(5s)
  expect state.show("ana", "light used remaining") == "speaking 9000 -"
}

test "extending an allowance never adds to a limit" {
  var state = with_timed_speech("4 0 0", Setup { ..default_hall, allowance: 3000 })
  state.play("extend ana 60")
  expect state.show("ana", "left remaining") == "63000 4000"
}

test "the warning and the end of a speech are dated to the millisecond, though nobody asked" {
  var state = seated(default_hall)
  state.play("timing 4 1 0; speak 1")
  state.wait(137ms)
  state.play("next")
  state.wait(5s)
  expect state.say("since 15").lines()[1..] == [
    "16 137 next - limit=4000 warn=1000 protect=0",
    "17 137 card ana side=government desk=1 light=speaking turns=1 used=0 left=180000 remaining=4000",
    "18 3137 card ana side=government desk=1 light=speaking turns=1 used=3000 left=177000 remaining=1000 warning=on",
    "19 4137 card ana side=government desk=1 light=off turns=1 used=4000 left=176000",
  ]
  state.play("speak 1")
}

test "an interjection puts off the warning and the end" {
  var state = with_timed_speech("3 1 0", Setup { ..default_hall, interjection: 2000 })
  state.wait(1s)
  state.play("interject 2; accept 1")
  state.wait(1999ms)
  expect state.show("ana", "light remaining") == "paused 2000"
  state.wait(1h)
  expect state.story("ana") == [
    "0 light=speaking turns=1 used=0 left=180000 remaining=3000",
    "1000 light=paused turns=1 used=1000 left=179000 remaining=2000",
    "3000 light=speaking turns=1 used=1000 left=179000 remaining=2000",
    "4000 light=speaking turns=1 used=2000 left=178000 remaining=1000 warning=on",
    "5000 light=off turns=1 used=3000 left=177000",
  ]
}

test "a paused speaker keeps their warning, and it goes out with their speech" {
  var state = with_timed_speech("3 3 0")
  state.play("interject 2; accept 1")
  expect state.show("ana", "light remaining warning") == "paused 3000 on"
  state.play(each("stop 1", "remove 1", "reset"))
  expect state.show("ana", "light remaining warning") == "off - -"
}

test "both ends of a speech are protected, and an offer lapses but keeps its place in the queue" {
  var state = with_timed_speech("6 0 2")
  state.play("speak 2")
  expect state.say("interject 2") == "error protected_time"
  state.wait(3s)
  state.play("interject 2")
  state.wait(2s)
  expect state.show("bo", "light place") == "waiting 1"
  expect state.say("accept 1") == "error no_offer"
  expect state.say("interject 3") == "error protected_time"

  state.wait(2s)
  expect state.story("ana") == [
    "0 light=speaking turns=1 used=0 left=180000 remaining=6000 protected=on",
    "2000 light=speaking turns=1 used=2000 left=178000 remaining=4000",
    "4000 light=speaking turns=1 used=4000 left=176000 remaining=2000 protected=on",
    "6000 light=off turns=1 used=6000 left=174000",
  ]
  expect state.say("since 0")
    .contains(" 4000 card bo side=government desk=2 light=waiting place=1 ")
}

test "protection ends and begins again on the very millisecond" {
  var state = with_timed_speech("6 0 2")
  state.wait(1999ms)
  expect state.say("interject 2") == "error protected_time"
  state.wait(1ms)
  state.play("interject 2; interject 3")
  state.wait(1999ms)
  expect state.lights("bo cy") == "offering offering"
  state.wait(1ms)
  expect state.lights("bo cy") == "off off"
}

test "an interjection that's accepted just before protected time runs its course" {
  var state = with_timed_speech("6 0 2")
  state.wait(3999ms)
  state.play("interject 2; accept 1; interject 3")
  state.wait(15s)
  expect state.lights("ana bo cy") == "speaking off offering"
  expect state.story("ana").last()
    == "18999 light=speaking turns=1 used=3999 left=176001 remaining=2001"
  state.wait(1ms)
  expect state.lights("ana bo cy") == "speaking off off"
}

test "a short speech is protected throughout" {
  var state = with_timed_speech("{each(4, 60)} 0 2", Setup { ..default_hall, allowance: 4000 })
  state.wait(5s)
  expect state.story("ana") == [
    "0 light=speaking turns=1 used=0 left=4000 remaining=4000 protected=on",
    "4000 light=off turns=1 used=4000 left=0",
  ]
}

test "a speech can begin with both lights on" {
  var state = seated(default_hall)
  state.play("timing 5 5 5; reset; speak 1; next")
  expect state.story("ana")
    == ["0 light=speaking turns=1 used=0 left=180000 remaining=5000 warning=on protected=on"]
}

test "a protected speaker counts towards which_desk, and any other refusal comes first" {
  var state = with_timed_speech("60 10 5")
  state.play("timing off; speak 3")
  expect state.say("next") == "ok cy"
  expect state.line("next") == "next -"
  expect state.show("ana", "remaining protected") == "60000 on"
  expect state.show("cy", "remaining protected") == "- -"

  expect state.say("interject 2") == "error which_desk"
  expect state.say("interject 2 1") == "error protected_time"
  expect state.say("interject 3 1") == "error already_speaking"
  expect state.say("interject 7 1") == "error no_card"
  state.play("interject 2 3")
  expect state.say("interject 2 1") == "error already_offering"
}

test "grace makes no event while the allowance is what ends the speech" {
  var state = with_timed_speech("5 1 0", Setup { ..default_hall, allowance: 2000 })
  state.wait(1500ms)
  seen = state.latest_event()
  state.play("grace 1 10")
  expect state.latest_event() == seen

  state.play("extend ana 2")
  state.wait(1h)
  expect state.story("ana") == [
    "0 light=speaking turns=1 used=0 left=2000 remaining=2000",
    "1000 light=speaking turns=1 used=1000 left=1000 remaining=1000 warning=on",
    "1500 light=speaking turns=1 used=1500 left=2500 remaining=2500",
    "3000 light=speaking turns=1 used=3000 left=1000 remaining=1000 warning=on",
    "4000 light=off turns=1 used=4000 left=0",
  ]
}

test "grace puts off the warning and the protection, but brings back no offer" {
  var state = with_timed_speech("3 1 1")
  state.wait(1500ms)
  state.play("interject 2")
  state.wait(1s)
  expect state.lights("bo") == "off"
  state.play("extend ana 60; grace 1 2")
  expect state.lights("bo") == "off"
  state.play("interject 2")
  state.wait(3s)

  state.play("speak 1; next")
  expect state.story("ana") == [
    "0 light=speaking turns=1 used=0 left=180000 remaining=3000 protected=on",
    "1000 light=speaking turns=1 used=1000 left=179000 remaining=2000",
    "2000 light=speaking turns=1 used=2000 left=178000 remaining=1000 warning=on protected=on",
    "2500 light=speaking turns=1 used=2500 left=237500 remaining=500 warning=on protected=on",
    "2500 light=speaking turns=1 used=2500 left=237500 remaining=2500",
    "4000 light=speaking turns=1 used=4000 left=236000 remaining=1000 warning=on protected=on",
    "5000 light=off turns=1 used=5000 left=235000",
    "5500 light=waiting place=1 turns=1 used=5000 left=235000",
    "5500 light=speaking turns=2 used=5000 left=235000 remaining=3000 protected=on",
  ]
}

test "grace reaches a paused speech, adds up, and gives no more allowance or interjections" {
  var state = with_timed_speech("3 3 0", Setup { ..default_hall, max_interjections: 1 })
  state.play("interject 2; accept 1; grace 1 1; grace 1 2")
  expect state.show("ana", "light left remaining warning") == "paused 180000 6000 -"
  expect state.say("grace 2 5") == "error not_speaking"

  state.play("stop 2; interject 2; grace 1 86400")
  expect state.say("accept 1") == "error too_many_interjections"
  expect state.show("ana", "left remaining") == "180000 180000"
}

test "grace doesn't lift the protection at the start of a speech" {
  var state = with_timed_speech("5 0 5")
  state.play("grace 1 60")
  state.wait(4999ms)
  expect state.say("interject 2") == "error protected_time"
  state.wait(1ms)
  state.play("interject 2")
}

test "grace is only for a timed speech that's going on" {
  var state = with_timed_speech("60 10 5")
  state.play("timing off; speak 3; next; timing 60 10 5")
  expect state.say("grace 3 5") == "error not_timed"
  expect state.say("grace 2 5") == "error not_speaking"
  expect state.say("grace 7 5") == "error no_card"
  expect state.say("grace {each(0, 41)} 5") == "error no_such_desk"

  state.wait(60s)
  expect state.say("grace 1 5") == "error not_speaking"
}
