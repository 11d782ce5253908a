# Reviews

## 2027-01-09, at b2d6155
**No bug found.**

### What was tried
All of it was on the built server.
- About 33,000 random commands on the real clock, in 16 debates with different options, timed and untimed, with `call`. Every reply, status and event matched a separate model that steps a millisecond at a time.
- Odd lines: CRLF, tabs, bad UTF-8, 256 and 257 bytes, huge and signed numbers, cards named `off`, `next` and `1`, and an HTTP request. A line that's cut short, as `stop 12` might be to `stop 1`, isn't carried out.
- 24 consoles sending `next` and `call` at once, 100 times over, and a restart.
- The largest hall in 128 MB, with 32-letter cards and 2.7 million events, at both ends of the history, and full of clients that had stopped reading. It used 96 MB at most.
- 300 clients flooding it with `status`, `call`, `next` or requests to speak. The chair waited 0.85 s at most.

### For the owner to decide
Each of these is as README.md or NOTES.md says, but could hurt a user. Ana and Bo are government, Cy is opposition and Di is crossbench, at desks 1 to 4.
1. **The chair can't always call a delegate by name.** If Ana has had a turn and Bo is waiting for his first, `call ana` gets `first_timer_waiting`. This is the open question in NOTES.md.
2. **A wrong call can't be undone.** After `speak 1`, `speak 2`, `call ana` and at once `stop 1`, Ana has `used=0` but `turns=1`. She queues again behind Bo, and `call ana` is refused. Taking her card out to leave a faulty desk during a speech costs the same. Only `reset` gives a turn back.
3. **Interjections aren't limited by the interjector's allowance.** With `--allowance 1s`, Cy used his second, and then had an open microphone for three more as an interjector, with `left=0`. Friends can give him 45 s in each of their speeches, at the default options.
4. **The chair's words come out of the speaker's time.** With `--allowance 1s`, `chair on` for that second left Ana with `left=0`. `extend` and `grace` can add time, but don't restart a speech that has ended.
5. **A side that `call` skips loses its turn.** With all four waiting, `next`, `call di` and `next` give Ana, Di and Bo, so the government speaks twice before Cy.
6. **A restart loses the whole debate,** with every card.

The owner has already accepted these, and they're as described: a first-time speaker is passed over while their card is out, anyone may play the chair, and a full server takes only the chair's switch. That switch is refused too if it comes 0.4 s after connecting, or after a blank line.
