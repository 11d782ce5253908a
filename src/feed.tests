// Examples of the events that a console is sent.
import ./state { TestState, small_hall, with_offer }

test "an event is a line of the status that changed, with the time that it changed" {
  var state = with_offer()
  expect state.latest_event() == 17
  state.play("accept 1; chair on")
  state.wait(1h)
  expect state.say("since 17").lines() == [
    "ok lines=6 event=23 time=3610000",
    "18 10000 card ana side=government desk=1 light=paused turns=1 used=10000 left=50000",
    "19 10000 card cy side=opposition desk=3 light=interjecting to=ana until=25000 turns=0 used=0 left=60000",
    "20 10000 chair on",
    "21 25000 card ana side=government desk=1 light=speaking turns=1 used=10000 left=50000",
    "22 25000 card cy side=opposition desk=3 light=off turns=0 used=0 left=60000",
    "23 75000 card ana side=government desk=1 light=off turns=1 used=60000 left=0",
  ]
}

test "polls, refusals and running clocks aren't events" {
  var state = with_offer()
  seen = state.latest_event()
  state.wait(1s)
  state.play("status; chair off")
  expect state.say("next") == "error nobody_waiting"
  expect state.say("since {seen}") == "ok lines=0 event={seen} time=11000"
  expect state.say("since {seen + 1}") == "error no_such_event"
}

test "a long run of events comes in pages" {
  var state = TestState.new(small_hall)
  for _ in 0..501 { state.play("chair on; chair off") }

  first_page = state.say("since 0")
  expect first_page.starts_with("ok lines=1000 event=1002 time=0\n1 0 chair on\n")
  expect first_page.ends_with("\n1000 0 chair off")
  expect state.say("since 1000")
    == "ok lines=2 event=1002 time=0\n1001 0 chair on\n1002 0 chair off"
}
