// Runs the built server at its largest sizes, with real sockets and a real clock. Tests of behavior
// and races are in src/.
import exec
import net
import settings
import tasks
import unix
import server/listener { Connection }
import ./helpers/hall { ask, card, check, desks, field, fill_the_hall, order }

const microphones = 64
const max_interjections = 100
const kept_events = 100_000

// Each withdrawal from the head of the queue moves everyone else up, which is an event for each.
fn overflow_the_journal(edit console: Connection) {
  for desk in 1..=110 {
    order(edit console, "withdraw {desk}")
    order(edit console, "speak {desk}")
  }

  latest = field(ask(edit console, "status")[0], "event") else panic("no event number")
  var seen = latest - kept_events
  check(ask(edit console, "since {seen - 1}") == ["error events_dropped"], "an event too many")
  while seen < latest {
    page = ask(edit console, "since {seen}")
    check(page.size == 1001, "a page isn't full")
    for event in page[1..] {
      seen += 1
      check(event.starts_with("{seen} "), "the events have a gap")
    }
  }
}

fn call_from_many_consoles(edit console: Connection, port: net.Port) {
  for desk in 1..=desks { order(edit console, "extend {card(desk)} 600") }

  replies = tasks.map_index(200, _ => {
    socket = net.connect("127.0.0.1", port)
    var other = listener.wrap_outgoing(socket.id(), 30s)
    copy ask(edit other, "next")[0]
  })

  check(replies.count(reply => reply.starts_with("ok ")) == microphones - 1, "the wrong limit")
  order(edit console, "chair on")
}

fn desks_showing(edit console: Connection, light: Str) -> List<Int> {
  ask(edit console, "status")
    .filter(line => line.contains(" light={light} "))
    .filter_map(line => field(line, "desk"))
}

// Every channel but the chair's has a speech on it, and all of them are interrupted at once.
fn interrupt_every_speaker(edit console: Connection) {
  speakers = desks_showing(edit console, "speaking")
  listeners = desks_showing(edit console, "waiting")
  check(speakers.size == microphones - 1, "a channel is free")
  for i, speaker in speakers {
    order(edit console, "interject {listeners[i]} {speaker}")
    order(edit console, "accept {speaker}")
  }

  check(desks_showing(edit console, "paused") == speakers, "a speaker wasn't paused")
  check(ask(edit console, "next") == ["error no_channel"], "a paused speech lost its channel")
  for i in 0..speakers.size { order(edit console, "stop {listeners[i]}") }

  check(desks_showing(edit console, "speaking") == speakers, "a speaker didn't resume")

  offer = "interject {listeners[0]} {speakers[0]}"
  for _ in 1..max_interjections {
    for command in [offer, "accept {speakers[0]}", "stop {listeners[0]}"] {
      order(edit console, command)
    }
  }

  order(edit console, offer)
  refusal = ask(edit console, "accept {speakers[0]}")
  check(refusal == ["error too_many_interjections"], "an interjection too many")
}

// Every channel has a timed speech on it, and nobody asks again until they've all run their course.
fn time_every_speaker(edit console: Connection) {
  order(edit console, "reset")
  order(edit console, "timing 4 2 1")
  for desk in 1..microphones {
    order(edit console, "extend {card(desk)} 86400")
    order(edit console, "speak {desk}")
  }

  seen = field(ask(edit console, "status")[0], "event") else panic("no event number")
  for desk in 1..microphones {
    check(ask(edit console, "next") == ["ok {card(desk)}"], "the wrong speaker")
    order(edit console, "grace {desk} 1")
  }

  _ = tasks.sleep(5.1s)
  events = events_since(edit console, seen)
  for desk in 1..microphones {
    story = events.filter(event => field(event, "desk") == desk and field(event, "turns") == 1)
    check_timed_speech(story)
  }

  order(edit console, "timing off")
}

fn events_since(edit console: Connection, seen: Int) -> List<Text> {
  var events = List<Text>()
  loop {
    page = ask(edit console, "since {seen + events.size}")
    if page.size == 1 { return events }
    events.extend(page[1..])
  }
}

// The speech had four seconds and one of grace, with a warning of two and protection of one.
fn check_timed_speech(story: [Text]) {
  called_at = time_of(story[0])
  for (elapsed, ending) in [
    (1000, " remaining=4000"),
    (3000, " remaining=2000 warning=on"),
    (4000, " remaining=1000 warning=on protected=on"),
    (5000, " light=off turns=1 used=5000 left=86396000"),
  ] {
    is_told = story.any(event => time_of(event) == called_at + elapsed and event.ends_with(ending))
    check(is_told, "a timed speech's event is missing or late")
  }
}

fn time_of(event: Str) -> Int {
  event.words().get(1)?.to_int() else panic("an event has no time")
}

// Everyone is in one queue. The chair fills every channel from its far end, and then its head.
fn call_by_name_from_a_full_queue(edit console: Connection) {
  order(edit console, "reset")
  for desk in 1..=desks {
    order(edit console, "extend {card(desk)} 600")
    order(edit console, "speak {desk}")
  }

  last_waiting = desks - (microphones - 2)
  for desk in reverse last_waiting + 1..=desks { call(edit console, desk) }

  call(edit console, 1)
  check(ask(edit console, "call {card(2)}") == ["error no_channel"], "a speech too many")

  order(edit console, "stop 1")
  order(edit console, "speak 1")
  refusal = ask(edit console, "call {card(1)}")
  check(refusal == ["error first_timer_waiting"], "a repeat speaker went first")

  places = ask(edit console, "status").filter_map(line => field(line, "place"))
  expected = List.filled_by(last_waiting, i => if i == 0 { last_waiting } else { i })
  check(places == expected, "a call disturbed the queue")
}

fn call(edit console: Connection, desk: Int) {
  check(ask(edit console, "call {card(desk)}") == ["ok {card(desk)}"], "a call was refused")
}

fn run_out_of_time(edit console: Connection) {
  order(edit console, "reset")
  order(edit console, "speak 1")
  check(ask(edit console, "next") == ["ok {card(1)}"], "the wrong speaker")
  _ = tasks.sleep(1.2s)
  speaker = ask(edit console, "status")[3]
  check(speaker.ends_with("light=off turns=1 used=1000 left=0"), "the speech didn't end on time")
}

fn refuse_bad_options(program: Setting, port: net.Port) {
  for value in ["101", "-1", "1.5", "many"] {
    flags = "--listen 127.0.0.1:{port} --max-interjections {value}"
    command = exec.any_program(program, flags.words().map(flag => "{flag}"))
    :started(server) = exec.start(command, exec.Start {}) else panic("the program didn't run")
    ending = tasks.limit_waits(10s, () => Exec.wait(server))
    check(ending is :exited(2), "a bad option wasn't refused")
  }
}

fn main() {
  program = Env.get("PROGRAM") else panic("PROGRAM isn't set")
  port = settings.port("PORT") else panic("PORT isn't set")
  refuse_bad_options(program, port)

  sizes = "--desks {desks} --microphones {microphones} --max-interjections {max_interjections}"
  flags = "--listen 127.0.0.1:{port} {sizes} --allowance 1s"
  command = exec.any_program(program, flags.words().map(flag => "{flag}"))
  :started(server) = exec.start(command, exec.Start { output: :pipe, error: :inherit })
    else panic("the server didn't start")
  if Exec.stream(server, :output)?.next() is none { panic("the server didn't start") }

  socket = net.connect("127.0.0.1", port)
  var console = listener.wrap_outgoing(socket.id(), 30s)
  fill_the_hall(edit console)
  overflow_the_journal(edit console)
  call_from_many_consoles(edit console, port)
  interrupt_every_speaker(edit console)
  time_every_speaker(edit console)
  call_by_name_from_a_full_queue(edit console)
  run_out_of_time(edit console)

  // On Windows, :term is a kill.
  stopped = exec.stop(server, :term, 10s)
  check(stopped is :exited(0) or Process.system() is :windows, "the server didn't stop cleanly")
}
