# Notes

## Rules that must always hold
1. The chair can always be heard.
2. No more microphones are open than the limit allows, even at the moment when a speaker resumes.
3. A first-time speaker who is waiting at a desk goes before every repeat speaker on their side, whether the chair uses `next` or `call`.
4. My used time and my place in the queue follow my card to another desk.
5. My clock runs only while I have the floor, and stands still during an interjection that I accepted.
6. Nobody's clock runs past their allowance, and their speech ends when it's used up.
7. A console that follows the events sees the same as one that polls, including the remaining time, the warning and the protection.
8. Nobody speaks for longer than their allowance: over all of their own speeches in a debate, their microphone is open for no longer than that.
9. No speech lasts longer than the time that its speaker had left, plus any extensions, plus the permitted number of interjections at full length.
10. A timed speaker's microphone is never open, in one speech, for longer than its limit plus any grace. Time ends the speech only when its remaining time is zero.
11. Nobody is offering or interjecting to a speaker in protected time.
12. A `call` takes nobody else out of the queue, and leaves the others on each side in the same order.
13. A speech that `call` starts keeps the same rules for time and interjections as one that `next` starts.
14. Only a whole line, just as its client sent it, is ever carried out.
15. A console that has sent a well-formed request never loses its connection to a mistyped command, or to make room.

## Other rules
- A delegate whose card is out keeps their place, and is passed over until it's back. So a repeat speaker can be called while a first-time speaker is walking to another desk.
- The limit on microphones counts the chair's, and one channel is always kept for it.
- An allowance is for the whole debate, and a limit is for one speech.
- `grace` never lifts the protection at the start of a speech, which goes by spoken time alone.
- Government, opposition and crossbench take turns at `next`. A `call` may be for any side, and the turn then passes to the side that follows it, so a side that was skipped isn't owed a turn.
- `call` may put a repeat speaker ahead of other repeat speakers, even those who have had fewer turns.
- There's no sign-in, so any connection may play any desk, or the chair.
- A full server takes only the chair's switch from a new connection, and closes nobody's to make room once they've sent anything, even part of a line. A large burst or a steady stream of new clients may delay the chair, the more so with few open files, as README.md says.
- A speaker's clock keeps running while the chair's microphone is on.
- A speaker who removes their card has ended that speech, and it still counts as a turn.
- A speaker can't join the queue again until their speech has ended.
- An interjection isn't a turn, uses none of the interjector's allowance, and keeps their place in the queue. Outside protected time, anyone at a desk may offer one, even on the speaker's own side or with no time left.
- A speaker has one interjection at a time. While they're paused, they can still decline an offer, stop, or take their card out.
- An offer stands until it's answered or taken back, or the speech ends or becomes protected. It still stands after a refused `accept`.
- A delegate who is called while offering or interjecting gives that up and takes the floor. The call still needs a free channel, since an interjector has only borrowed the speaker's.
- A card's side can't be changed, and a card can't be cancelled. A request can only be withdrawn at a desk.
- `reset` drops extensions, gives the first turn to the government, and leaves the chair's microphone, the timing and the event numbers as they are.
- A blank line gets no reply.
