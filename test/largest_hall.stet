// Runs the built server at its largest sizes, with real sockets and a real clock. Tests of behavior
// and races are in src/.
import net
import tasks
import ./helpers/client { Client, check, connect, field }
import ./helpers/hall { card, desks, fill_the_hall }
import ./helpers/program { check_stops_cleanly, free_port, start_server }

const microphones = 64
const max_interjections = 100
const kept_events = 100_000

// Each withdrawal from the head of the queue moves everyone else up, which is an event for each.
fn overflow_the_journal(edit console: Client) {
  for desk in 1..=110 {
    console.order("withdraw {desk}")
    console.order("speak {desk}")
  }

  latest = console.latest_event()
  var seen = latest - kept_events
  check(console.ask("since {seen - 1}") == ["error events_dropped"], "an event too many")
  while seen < latest {
    page = console.ask("since {seen}")
    check(page.size == 1001, "a page isn't full")
    for event in page[1..] {
      seen += 1
      check(event.starts_with("{seen} "), "the events have a gap")
    }
  }
}

fn call_from_many_consoles(edit console: Client, port: net.Port) {
  for desk in 1..=desks { console.order("extend {card(desk)} 600") }

  replies = tasks.map_index(200, _ => {
    var other = connect(port)
    copy other.ask("next")[0]
  })

  check(replies.count(reply => reply.starts_with("ok ")) == microphones - 1, "the wrong limit")
  console.order("chair on")
}

fn desks_showing(edit console: Client, light: Str) -> List<Int> {
  console.ask("status")
    .filter(line => line.contains(" light={light} "))
    .filter_map(line => field(line, "desk"))
}

// Every channel but the chair's has a speech on it, and all of them are interrupted at once.
fn interrupt_every_speaker(edit console: Client) {
  speakers = desks_showing(edit console, "speaking")
  listeners = desks_showing(edit console, "waiting")
  check(speakers.size == microphones - 1, "a channel is free")
  for i, speaker in speakers {
    console.order("interject {listeners[i]} {speaker}")
    console.order("accept {speaker}")
  }

  check(desks_showing(edit console, "paused") == speakers, "a speaker wasn't paused")
  check(console.ask("next") == ["error no_channel"], "a paused speech lost its channel")
  for i in 0..speakers.size { console.order("stop {listeners[i]}") }

  check(desks_showing(edit console, "speaking") == speakers, "a speaker didn't resume")

  offer = "interject {listeners[0]} {speakers[0]}"
  for _ in 1..max_interjections {
    for command in [offer, "accept {speakers[0]}", "stop {listeners[0]}"] { console.order(command) }
  }

  console.order(offer)
  refusal = console.ask("accept {speakers[0]}")
  check(refusal == ["error too_many_interjections"], "an interjection too many")
}

// Every channel has a timed speech on it, and nobody asks again until they've all run their course.
fn time_every_speaker(edit console: Client) {
  console.order("reset")
  console.order("timing 4 2 1")
  for desk in 1..microphones {
    console.order("extend {card(desk)} 86400")
    console.order("speak {desk}")
  }

  seen = console.latest_event()
  for desk in 1..microphones {
    check(console.ask("next") == ["ok {card(desk)}"], "the wrong speaker")
    console.order("grace {desk} 1")
  }

  _ = tasks.sleep(5.1s)
  events = events_since(edit console, seen)
  for desk in 1..microphones {
    story = events.filter(event => field(event, "desk") == desk and field(event, "turns") == 1)
    check_timed_speech(story)
  }

  console.order("timing off")
}

fn events_since(edit console: Client, seen: Int) -> List<Text> {
  var events = List<Text>()
  loop {
    page = console.ask("since {seen + events.size}")
    if page.size == 1 { return events }
    events.extend(page[1..])
  }
}

// The speech had four seconds and one of grace, with a warning of two and protection of one.
fn check_timed_speech(story: [Text]) {
  called_at = time_of(story[0])
  for (elapsed, ending) in [
    (1000, " remaining=4000"),
    (3000, " remaining=2000 warning=on"),
    (4000, " remaining=1000 warning=on protected=on"),
    (5000, " light=off turns=1 used=5000 left=86396000"),
  ] {
    is_told = story.any(event => time_of(event) == called_at + elapsed and event.ends_with(ending))
    check(is_told, "a timed speech's event is missing or late")
  }
}

fn time_of(event: Str) -> Int {
  event.words().get(1)?.to_int() else panic("an event has no time")
}

// Everyone is in one queue. The chair fills every channel from its far end, and then its head.
fn call_by_name_from_a_full_queue(edit console: Client) {
  console.order("reset")
  for desk in 1..=desks {
    console.order("extend {card(desk)} 600")
    console.order("speak {desk}")
  }

  last_waiting = desks - (microphones - 2)
  for desk in reverse last_waiting + 1..=desks { call(edit console, desk) }

  call(edit console, 1)
  check(console.ask("call {card(2)}") == ["error no_channel"], "a speech too many")

  console.order("stop 1")
  console.order("speak 1")
  refusal = console.ask("call {card(1)}")
  check(refusal == ["error first_timer_waiting"], "a repeat speaker went first")

  places = console.ask("status").filter_map(line => field(line, "place"))
  expected = List.filled_by(last_waiting, i => if i == 0 { last_waiting } else { i })
  check(places == expected, "a call disturbed the queue")
}

fn call(edit console: Client, desk: Int) {
  check(console.ask("call {card(desk)}") == ["ok {card(desk)}"], "a call was refused")
}

fn run_out_of_time(edit console: Client) {
  console.order("reset")
  console.order("speak 1")
  check(console.ask("next") == ["ok {card(1)}"], "the wrong speaker")
  _ = tasks.sleep(1.2s)
  speaker = console.ask("status")[3]
  check(speaker.ends_with("light=off turns=1 used=1000 left=0"), "the speech didn't end on time")
}

fn main() {
  port = free_port()
  sizes = "--desks {desks} --microphones {microphones} --max-interjections {max_interjections}"
  server = start_server(port, "{sizes} --allowance 1s")
  var console = connect(port)
  fill_the_hall(edit console)
  overflow_the_journal(edit console)
  call_from_many_consoles(edit console, port)
  interrupt_every_speaker(edit console)
  time_every_speaker(edit console)
  call_by_name_from_a_full_queue(edit console)
  run_out_of_time(edit console)
  check_stops_cleanly(server)
}
