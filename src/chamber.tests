// Examples of beginning a new debate. Each part of the chamber has its own examples beside it.
import ./state { default_hall, seated, with_offer }

test "a reset clears the floor, the queue and the clocks, and leaves the cards and the chair" {
  var state = with_offer(), fresh = seated()
  state.play("accept 1; speak 5; extend bo 30; chair on; reset")
  fresh.play("chair on")
  expect state.say("status").lines()[1..] == fresh.say("status").lines()[1..]

  state.play("speak 3; speak 1")
  expect state.hear_everyone() == "ana cy"
}

test "a reset takes the place and the extension of a card that's out" {
  var state = seated(default_hall, count: 3)
  state.play("speak 1; remove 1; extend ana 30")
  expect state.say("status").starts_with("ok lines=5 event=11 ")
  expect state.line("next") == "next -"
  expect state.line("card ana")
    == "card ana side=government light=waiting place=1 turns=0 used=0 left=210000"

  state.play("reset")
  expect state.say("since 11").lines()[1..]
    == ["12 0 card ana side=government light=off turns=0 used=0 left=180000"]
  state.play("insert 7 ana")
  expect state.say("call ana") == "error not_waiting"
}
