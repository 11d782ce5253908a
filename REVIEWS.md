# Reviews

## 2027-01-09, at b2d6155
**No bug found.**

### What was tried
All of it was on the built server.
- About 33,000 random commands on the real clock, in 16 debates with different options, timed and untimed, with `call`. Every reply, status and event matched a separate model that steps a millisecond at a time.
- Odd lines: CRLF, tabs, bad UTF-8, 256 and 257 bytes, huge and signed numbers, cards named `off`, `next` and `1`, and an HTTP request. A line that's cut short, as `stop 12` might be to `stop 1`, isn't carried out.
- 24 consoles sending `next` and `call` at once, 100 times over, and a restart.
- The largest hall in 128 MB, with 32-letter cards and 2.7 million events, at both ends of the history, and full of clients that had stopped reading. It used 96 MB at most.
- 300 clients flooding it with `status`, `call`, `next` or requests to speak. The chair waited 0.85 s at most.

### For the owner to decide
Each of these is as README.md or NOTES.md says, but could hurt a user. Ana and Bo are government, Cy is opposition and Di is crossbench, at desks 1 to 4.
1. **The chair can't always call a delegate by name.** If Ana has had a turn and Bo is waiting for his first, `call ana` gets `first_timer_waiting`. This is the open question in NOTES.md.
2. **A wrong call can't be undone.** After `speak 1`, `speak 2`, `call ana` and at once `stop 1`, Ana has `used=0` but `turns=1`. She queues again behind Bo, and `call ana` is refused. Taking her card out to leave a faulty desk during a speech costs the same. Only `reset` gives a turn back.
3. **Interjections aren't limited by the interjector's allowance.** With `--allowance 1s`, Cy used his second, and then had an open microphone for three more as an interjector, with `left=0`. Friends can give him 45 s in each of their speeches, at the default options.
4. **The chair's words come out of the speaker's time.** With `--allowance 1s`, `chair on` for that second left Ana with `left=0`. `extend` and `grace` can add time, but don't restart a speech that has ended.
5. **A side that `call` skips loses its turn.** With all four waiting, `next`, `call di` and `next` give Ana, Di and Bo, so the government speaks twice before Cy.
6. **A restart loses the whole debate,** with every card.

The owner has already accepted these, and they're as described: a first-time speaker is passed over while their card is out, anyone may play the chair, and a full server takes only the chair's switch. That switch is refused too if it comes 0.4 s after connecting, or after a blank line.

## 2027-01-09, at 2762fcf
**Two bugs, both only on a full server.** Nothing was found in the chamber's rules.

### Bugs
These use `STET_MEMORY=128M`, which admits 102 connections. All connections are left open.

**1. A full server can lose the start of a new connection's first line, and so refuse the chair.**
- Input: open 98 connections that each send `info` and read the reply, and then 3 that send nothing. At once, connect the chair, which takes the last place, and send `chair on` without its newline. After 50 ms, open one more connection. After another 50 ms, send the chair's newline.
- Right answer: `ok`, and a status with `chair on`. README.md says that a first line of `chair on` that arrives within a quarter of a second is carried out, and SPEC.md says that the chair can always be heard.
- What it did: only `error server_full`, and the status still had `chair off`, 10 times out of 10. It's the same with `chair ` and then `on\n`, and with 704 connections under a limit of 1024 files.
- It also carries out a command that nobody sent. With `issue ` and then `chair on\n` as the two pieces, the line is `issue chair on`, which should be refused and change nothing. It got `ok` and then `error server_full`, and the chair's microphone came on, 10 times out of 10.
- The case is narrow. The answers were right without the last connection, with gaps of 10 ms, and whenever the line was sent whole. It didn't come up in 120 tries with a split line among randomly timed arrivals.

**2. A full server can close a console that has already sent a request, to make room.**
- Input: open 102 connections that each send `info` and read the reply. On the last, send `chair` a letter at a time, waiting 16 s after each. Open one more connection, and 50 ms later send ` on\n`.
- Right answer: `ok`, with the connection left open. NOTES.md says that a full server "closes nobody's to make room once they've sent a request", and this client was never silent for README.md's minute.
- What it did: `error server_full`, and it closed the connection with the chair still off. With room to spare, a line that took 160 s got its `ok`. This is minor, since it takes someone who types slowly at a terminal that sends each key.

### What was tried
All of it was on the built server, where the last review hadn't looked.
- 30 odd or extreme options, a port in use, and IPv6.
- Each command in capitals as a first line, whole and a byte at a time, Unicode spaces, digits and letters, and a status piped back in.
- Replies that were still unread at a half-close, an unknown command, a long line, SIGTERM or SIGINT. None was lost.
- The one-minute timeouts on the real clock, and quiet connections for two minutes. The hour's timeout wasn't tried.
- The process frozen for 22 s during 63 timed speeches, all interrupted, with 874 offers standing. It caught up in 31 ms, and each speaker was charged exactly their limit.
- The history growing to 400,000 events after stalled clients had filled the server, and 60,000 connections that ended in a reset. Memory stayed within bounds, and no files leaked.
- The chair connecting while silent clients arrive and are closed, and with limits of 64, 256 and 1024 files.

### For the owner to decide
These add to the last review's list. Each is documented, but could hurt a user.
1. **A typing mistake can lock the chair out of a full server.** `stpo 1` closes the connection. Once another client has taken its place, `stop`, `next` and `status` all get `server_full`, and the speaker carries on. Only the switch still works.
2. **A card that was issued to the wrong side stays there.** After `issue ed government`, `issue ed opposition` gets `card_exists`, even after `reset`. Ed needs another name, and the wrong card stays in every status.
3. **A wrong `extend` can't be taken back.** `extend ana 6000`, for `60`, stands until `reset` clears the whole debate.
4. **A console can't safely repeat a command whose reply it missed.** A second `next` opens a second microphone, and uses up that delegate's turn.
5. **The chair can wait longer than README.md's figures.** It waited 6.5 s while silent clients arrived at up to 400 a second. With a limit of 64 files, it waited 6.8 s behind 300 of them, and 23 s behind 1000.
