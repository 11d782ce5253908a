// These tests run the real main on a simulated network and clock, so a wait takes no time and a
// race can be repeated.
import tasks
import server/scenarios { checkpoint, move_clock, send_sigterm, wait, write_bytes }

// ## Servers

fn with_server(scenario: fn()) {
  scenarios.run(main, settings: ["--listen", "127.0.0.1:8090"], scenario)
}

// The real handlers and options, but with room for just this many connections.
fn main_with_slots(slots: Int) -> u8 {
  setup = Setup {
    desks: 9,
    microphones: 3,
    allowance: 60_000,
    interjection: 15_000,
    max_interjections: 3,
  }

  with Shared = state.new(setup) {
    _ = listener.serve(
      "127.0.0.1",
      8090,
      listener.Options { ..talk.options, max_connections: slots },
      _ => {},
      connection => talk.run_session(edit connection),
      talk.finish_connection,
    )
  }

  0
}

// What 128 MB has room for, as in the scripts.
const small_server_slots = 102

// The server has this many slots, and "console-0" and so on each hold one, having sent a request.
fn with_slots(slots: Int, consoles: Int, scenario: fn()) {
  scenarios.run(
    () => main_with_slots(slots),
    () => {
      for i in 0..consoles { expect is_answered("console-{i}") }

      scenario()
    },
  )
}

// ## Clients

const closed = "(closed)"
const turned_away = "error server_full\n(closed)"

// Sends text on the named connection, and returns what arrives within `timeout`. If the server has
// closed the connection, that ends with "(closed)", and the next send opens a new one.
fn send(connection: Str, text: Str, timeout: Duration = 1s) -> Text {
  reply = write_bytes(connection, text, timeout)
  reply.bytes().utf8_lossy() + if reply.is_closed() { closed } else { "" }
}

// Whether the request's reply begins this way, and the connection stays open.
fn is_answered(connection: Str, request: Str = "info\n", start: Str = "ok ") -> Bool {
  reply = send(connection, request)
  reply.starts_with(start) and not reply.ends_with(closed)
}

// Opens a connection, and sends nothing on it.
fn connect(connection: Str) { _ = send(connection, "", 1ms) }

fn chair_line(connection: Str) -> Text { copy send(connection, "status\n").lines()[1] }

// Gives Ana the floor at desk 1, with Bo at desk 2.
fn call_ana(connection: Str) {
  cards = "issue ana government\nissue bo government\ninsert 1 ana\ninsert 2 bo\n"
  expect send(connection, "{cards}speak 1\nnext\n") == "ok\nok\nok\nok\nok\nok ana\n"
}

// ## Lines

test "every connection sees the same chamber" with scenarios {
  with_server(() => {
    expect send("desks", "issue ana government\r\n\nISSUE Bo Opposition\n") == "ok\nok\n"
    expect send("desks", "insert 7 bo\nspeak 7\n") == "ok\nok\n"
    expect send("console", "status\n").lines()[1..] == [
      "chair off",
      "next bo",
      "card ana side=government light=off turns=0 used=0 left=180000",
      "card bo side=opposition desk=7 light=waiting place=1 turns=0 used=0 left=180000",
    ]
  })
}

test "bad arguments leave the connection open" with scenarios {
  with_server(() => {
    expect send("a", "issue ana\nissue ana government\n") == "error bad_arguments\nok\n"
  })
}

test "after a well-formed request, an unknown command leaves the connection open" with scenarios {
  with_server(() => {
    expect send("a", "stop 1\n") == "error no_card\n"
    for _ in 0..2 { expect send("a", "stpo 1\n") == "error unknown_command\n" }

    expect send("a", "GET / HTTP/1.1\r\n") == "error unknown_command\n"
    expect is_answered("a", "since 0\n", "ok lines=0 event=0 ")
    expect send("a", "chair on\n") == "ok\n"

    expect send("a", "{"a".repeat(257)}\n") == "error line_too_long\n{closed}"
  })
}

test "before a well-formed request, an unknown command closes the connection" with scenarios {
  (text, replies) = each(
    ("stpo 1\nchair on\n", "error unknown_command\n"),
    ("\nstpo 1\nchair on\n", "error unknown_command\n"),
    ("stop\nstpo 1\nchair on\n", "error bad_arguments\nerror unknown_command\n"),
    ("POST / HTTP/1.1\r\nContent-Length: 9\r\n\r\nchair on\n", ""),
  )
  with_server(() => {
    expect send("a", text) == "{replies}{closed}"
    expect chair_line("console") == "chair off"
  })
}

test "a line that's too long closes the connection" with scenarios {
  with_server(() => {
    expect send("a", "issue {"a".repeat(300)} government\n") == "error line_too_long\n{closed}"
  })
}

// ## Silence, closing and shutting down

test "clients that stop partway through a line don't hold up the chair" with scenarios {
  with_server(() => {
    expect send("stuck", "chair of") == ""
    expect send("chair", "chair on\n") == "ok\n"

    // The half line isn't taken for a command when its connection ends.
    expect send("gone", "chair off") == ""
    scenarios.close("gone")
    wait(61s)
    expect send("stuck", "") == closed
    expect chair_line("chair") == "chair on"
  })
}

test "the chair's console may be silent for an hour, and can then come back" with scenarios {
  with_server(() => {
    expect send("chair", "chair off\n") == "ok\n"
    wait(59m)
    expect send("chair", "chair on\n") == "ok\n"

    wait(61m)
    expect send("chair", "") == closed
    expect chair_line("again") == "chair on"
  })
}

test "a speech ends on time, though its connection closes and the date changes" with scenarios {
  with_server(() => {
    expect send("desk", "issue ana government\ninsert 1 ana\nspeak 1\nnext\n")
      == "ok\nok\nok\nok ana\n"
    scenarios.close("desk")
    move_clock(each(-1h, 1h))
    wait(179s)
    expect send("console", "status\n").contains("light=speaking")
    wait(1s)
    expect send("console", "status\n").contains("light=off turns=1 used=180000 left=0")
  })
}

test "a shutdown doesn't wait for an idle client" with scenarios {
  with_server(() => {
    expect send("a", "issue ana government\n") == "ok\n"
    since = checkpoint()
    send_sigterm()
    expect since.exit_codes() == [0]
    elapsed_ms = checkpoint().at - since.at
    expect elapsed_ms < 1000
  })
}

// ## A full server

test "a full server takes the chair's switch, and nothing after it" with scenarios {
  with_slots(1, consoles: 1, () => {
    line = each("chair on\n", " CHAIR On\r\n", "{"chair on".pad_end(256)}\r\n")
    split = each(0, 7)
    expect send("chair", line[..split], 100ms) == ""

    expect send("chair", "{line[split..]}chair off\n") == "ok\n{turned_away}"
    expect chair_line("console-0") == "chair on"
  })
}

test "a full server turns away everything else, and it changes nothing" with scenarios {
  with_slots(1, consoles: 1, () => {
    text = each(
      "",
      "chair on",
      "chair up\n",
      "status\n",
      "issue bo opposition\nchair on\n",
      "POST / HTTP/1.1\r\n\r\nchair on\n",
      "{"chair on".pad_end(257)}\n",
      "{" ".repeat(1000)}chair on\n",
    )
    expect send("late", text) == turned_away
    expect send("console-0", "since 0\n").starts_with("ok lines=0 ")
  })
}

test "a full server doesn't close an idle connection to make room" with scenarios {
  with_slots(1, consoles: 1, () => {
    wait(59m)
    expect send("late", "status\n") == turned_away
    expect send("console-0", "chair on\n") == "ok\n"
  })
}

test "a newcomer takes the place of a connection that has never sent anything" with scenarios {
  (consoles, silence) = each((0, 5.1s), (small_server_slots - 1, 6s))
  with_slots(consoles + 1, consoles, () => {
    connect("silent")
    wait(silence)
    expect is_answered("newcomer")
    expect send("silent", "") == turned_away
    expect send("second", "info\n") == turned_away
    for i in 0..consoles { expect is_answered("console-{i}") }
  })
}

test "a line is read whole, though another client connects partway through it" with scenarios {
  (start, rest, reply, light) = each(
    ("chair on", "\n", "ok\n", "chair on"),
    ("chair ", "on\n", "ok\n", "chair on"),
    ("issue ", "chair on\n", "error bad_arguments\n", "chair off"),
  )
  with_slots(small_server_slots, consoles: small_server_slots - 4, () => {
    for i in 0..3 { connect("silent-{i}") }

    expect send("chair", start, 50ms) == ""
    connect("newcomer")
    wait(50ms)
    expect send("chair", rest) == reply
    expect chair_line("console-0") == light
  })
}

test "a full server doesn't close a console that's typing slowly" with scenarios {
  with_slots(small_server_slots, consoles: small_server_slots, () => {
    newest = "console-{small_server_slots - 1}"
    for letter in "chair".chars { expect send(newest, "{letter}", 16s) == "" }

    connect("newcomer")
    wait(50ms)
    expect send(newest, " on\n") == "ok\n"
    expect chair_line(newest) == "chair on"
  })
}

test "the minute and the hour of silence still free a place on a full server" with scenarios {
  (text, limit) = each(("", 1h), ("chair", 1m), ("info\n", 1h), ("info\nchair", 1m))
  with_slots(1, consoles: 0, () => {
    expect not send("quiet", text).ends_with(closed)
    wait(limit - 5s)
    expect send("quiet", "") == ""
    wait(5s)
    expect send("quiet", "") == closed
    expect send("newcomer", "chair on\n") == "ok\n"
  })
}

test "a typing mistake doesn't cost the chair its place on a full server" with scenarios {
  with_slots(small_server_slots, consoles: small_server_slots, () => {
    expect send("console-0", "issue ana government\ninsert 1 ana\nspeak 1\nnext\nstpo 1\n")
      == "ok\nok\nok\nok ana\nerror unknown_command\n"
    expect send("newcomer", "info\n") == turned_away
    expect send("console-0", "stop 1\n") == "ok\n"
    expect send("console-0", "status\n").contains("card ana side=government desk=1 light=off ")
  })
}

// ## Random typing and arrivals on a full server

// Three brief pauses fit in the quarter of a second that a new connection has for its first line.
table Pause | length: Duration {
  instant   | 1ms
  brief     | 75ms
  long      | 6s
  very_long | 50s
}

// A client sends this many more bytes of its line, and pauses. Then another client may connect.
data Piece { size: Int, pause: Pause, has_newcomer: Bool } where 0 <= size <= 7

// Only the first may be empty, since a minute of silence partway through a line ends a connection.
type Pieces = List<Piece> where it.size <= 3 and every i in 1..it.size { it[i].size > 0 }

// Sends the line in pieces, the last of which is whatever is left. Returns all that comes back, as
// `send` does.
fn send_in_pieces(connection: Str, line: Str, pieces: Pieces) -> Text {
  var sent = 0, heard = ""
  for i, piece in pieces {
    later_pieces = pieces.size - 1 - i
    end = min(sent + piece.size, line.size - later_pieces)
    heard.add(send(connection, line[sent..end], piece.pause.length))
    if heard.ends_with(closed) { return heard }

    sent = end
    if piece.has_newcomer { connect("newcomer-{scenarios.now()}") }
  }

  heard + send(connection, "{line[sent..]}\n")
}

// Each of these means something else if it loses its start or its end.
table Line   | text: Str        | reply: Str {
  switch     | "chair on"       | "ok\n"
  misissued  | "issue chair on" | "error bad_arguments\n"
  extra_word | "chair on now"   | "error bad_arguments\n"
  refused    | "stop 41"        | "error no_such_desk\n"
  mistyped   | "cchair on"      | "error unknown_command\n"
}

type SilentCount = Int where 0 <= it <= 5

test "a first line is taken whole or not at all, however it arrives and whoever else connects" (
  line: Line,
  pieces: Pieces,
  silent: SilentCount,
  has_place: Bool,
) with scenarios {
  with_slots(if has_place { 2 + silent } else { 1 }, consoles: 1, () => {
    for i in 0..silent { connect("silent-{i}") }

    heard = send_in_pieces("client", line.text, pieces)
    is_prompt = pieces.all(piece => piece.pause is :instant | :brief)
    has_begun_promptly = pieces.is_empty() or pieces[0].size > 0 or pieces[0].pause.length < 250ms
    answered = if line is :mistyped { "{line.reply}{closed}" } else { "{line.reply}" }
    if has_place and has_begun_promptly {
      expect heard == answered
    } else if line is :switch and is_prompt {
      expect heard == "ok\n{turned_away}"
    } else if has_place {
      expect heard == answered or heard == turned_away
    } else {
      expect heard == turned_away
    }

    expect chair_line("console-0") == if heard.starts_with("ok") { "chair on" } else { "chair off" }
  })
}

type Typing = List<(Line, Pieces)> where it.size <= 4

test "a console keeps its place and gets every reply, however it types and whoever else connects" (
  typing: Typing,
) with scenarios {
  with_slots(1, consoles: 1, () => {
    for (line, pieces) in typing {
      expect send_in_pieces("console-0", line.text, pieces) == line.reply
    }

    expect send("console-0", "chair on\n") == "ok\n"
  })
}

// Silent clients connect one after another, and each of these pauses follows one of them.
type Arrivals = List<Pause> where 1 <= it.size <= 8

test "a full server closes one silent connection for a newcomer that it takes, and otherwise none" (
  arrivals: Arrivals,
) with scenarios {
  with_slots(1 + arrivals.size, consoles: 1, () => {
    for i, pause in arrivals {
      connect("silent-{i}")
      wait(pause.length)
    }

    heard = send("newcomer", "chair on\n")
    var evicted = 0
    for i in 0..arrivals.size {
      if send("silent-{i}", "").ends_with(closed) { evicted += 1 }
    }

    if arrivals.any(pause => pause is :long | :very_long) { expect evicted == 1 }
    expect (evicted, heard) == (1, "ok\n") or (evicted, heard) == (0, "ok\n{turned_away}")
    expect is_answered("console-0")
  })
}

// ## Races

test "a card that several clients issue at once is issued once" with scenarios {
  with_server(() => {
    replies = simulate(
      only: [],
      () => tasks.map_index(3, i => send("client-{i}", "issue ana government\n")),
    )
    expect replies.sorted() == ["error card_exists\n", "error card_exists\n", "ok\n"]
  })
}

test "consoles that call speakers at once can't exceed the limit" with scenarios {
  with_server(() => {
    for desk in 1..=5 {
      expect send("desks", "issue d{desk} government\ninsert {desk} d{desk}\nspeak {desk}\n")
        == "ok\nok\nok\n"
    }

    replies = simulate(only: [], () => tasks.map_index(5, i => send("console-{i}", "next\n")))
    expect replies.sorted()
      == ["error no_channel\n", "error no_channel\n", "ok d1\n", "ok d2\n", "ok d3\n"]
    expect send("chair", "chair on\n") == "ok\n"
  })
}

test "consoles that call by name at once give one turn each, and keep to the limit" with scenarios {
  with_server(() => {
    for desk in 1..=4 {
      expect send("desks", "issue d{desk} government\ninsert {desk} d{desk}\nspeak {desk}\n")
        == "ok\nok\nok\n"
    }

    // Two consoles call each delegate.
    replies =
      simulate(only: [], () => tasks.map_index(8, i => send("console-{i}", "call d{1 + i / 2}\n")))
    expect replies.count(reply => reply.starts_with("ok ")) == 3
    expect replies.count(reply => reply == "error already_speaking\n") == 3
    expect replies.count(reply => reply == "error no_channel\n") == 2

    status = send("chair", "status\n")
    expect status.count("light=speaking turns=1 ") == 3
    expect status.count("light=waiting place=1 turns=0 ") == 1
  })
}

test "clients that accept at once can't exceed a speech's interjections" with scenarios {
  with_server(() => {
    call_ana("desks")
    for _ in 0..2 {
      expect send("desks", "interject 2\naccept 1\nstop 2\n") == "ok\nok\nok\n"
    }

    for desk in 3..=6 {
      expect send("desks", "issue d{desk} opposition\ninsert {desk} d{desk}\ninterject {desk}\n")
        == "ok\nok\nok\n"
    }

    replies = simulate(
      only: [],
      () => tasks.map_index(4, i => send("client-{i}", "accept 1 {3 + i}\nstop {3 + i}\n")),
    )
    expect replies.count(reply => reply == "ok\nok\n") == 1
  })
}

test "grace from several consoles at once all counts, and the speech ends on time" with scenarios {
  with_server(() => {
    expect send("desks", "timing 60 10 5\n") == "ok\n"
    call_ana("desks")
    replies =
      simulate(only: [], () => tasks.map_index(3, i => send("console-{i}", "grace 1 {1 << i}\n")))
    expect replies == ["ok\n", "ok\n", "ok\n"]

    wait(2m)
    events = send("console", "since 0\n")
    expect events.contains(" used=57000 left=123000 remaining=10000 warning=on\n")
    expect events.contains(" used=62000 left=118000 remaining=5000 warning=on protected=on\n")
    expect events.ends_with(" light=off turns=1 used=67000 left=113000\n")
  })
}

test "clients that act at once get events with no gap or repeat in their numbers" with scenarios {
  with_server(() => {
    _ = simulate(
      only: [],
      () => tasks.map_index(3, i => send("client-{i}", "issue d{i} opposition\n")),
    )
    reply = send("console", "since 0\n")
    events = reply.lines()[1..].map(line => line.words().list())
    expect events.map(words => words[0]) == ["1", "2", "3"]
    expect events.map(words => words[3]).sorted() == ["d0", "d1", "d2"]
  })
}

// ## Options

test "info gives the options, and a run that differs after a restart" with scenarios {
  flags = "--listen 127.0.0.1:8090 --desks 9 --microphones 2 --allowance 1.5s --interjection 1m"
  scenarios.run(main, settings: flags.words().list(), () => {
    before = send("a", "info\n")
    expect before.starts_with(
      "ok desks=9 microphones=2 allowance=1500 interjection=60000 max_interjections=3 run="
    )
    expect send("b", "info\n") == before

    scenarios.kill()
    scenarios.start([])
    after = send("c", "info\n")
    expect after.size == before.size and after != before
  })
}

test "info gives the defaults" with scenarios {
  with_server(() => {
    expect send("a", "info\n").starts_with(
      "ok desks=40 microphones=4 allowance=180000 interjection=15000 max_interjections=3 run="
    )
  })
}

test "a speech takes as many interjections as the option says" with scenarios {
  limit = each(0, 1, 100)
  flags = "--listen 127.0.0.1:8090 --max-interjections {limit}"
  scenarios.run(main, settings: flags.words().list(), () => {
    expect send("a", "info\n").contains(" max_interjections={limit} ")
    call_ana("a")
    for _ in 0..limit {
      expect send("a", "interject 2\naccept 1\nstop 2\n") == "ok\nok\nok\n"
    }

    expect send("a", "interject 2\naccept 1\n") == "ok\nerror too_many_interjections\n"
  })
}
