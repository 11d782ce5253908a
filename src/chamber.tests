// Examples of beginning a new debate. Each part of the chamber has its own examples beside it.
import ./state { seated, with_offer }

test "a reset clears the floor, the queue and the clocks, and leaves the cards and the chair" {
  var state = with_offer(), fresh = seated()
  state.play("accept 1; speak 5; extend bo 30; chair on; reset")
  fresh.play("chair on")
  expect state.say("status").lines()[1..] == fresh.say("status").lines()[1..]

  state.play("speak 3; speak 1")
  expect state.hear_everyone() == "ana cy"
}
