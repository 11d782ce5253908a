# Notes

## Rules that must always hold
1. The chair can always be heard.
2. No more microphones are open than the limit allows, even at the moment when a speaker resumes.
3. A first-time speaker who is waiting at a desk goes before every repeat speaker on their side, whether the chair uses `next` or `call`.
4. A `call` takes nobody else out of the queue, and leaves the others on each side in the same order.
5. A delegate's used time and place in the queue follow their card to another desk.
6. A delegate's clock runs only while they have the floor, and stands still during an interjection that they accepted.
7. Nobody speaks for longer than their allowance. Over all of their own speeches in a debate, neither their clock nor their open microphone goes past it, and their speech ends when it's used up.
8. No speech, however it began, lasts longer than the time that its speaker had left, plus any extensions, plus the permitted number of interjections at full length.
9. A timed speaker's microphone is never open, in one speech, for longer than its limit plus any grace. Time ends the speech only when its remaining time is zero.
10. Nobody is offering or interjecting to a speaker in protected time.
11. A console that follows the events sees the same as one that polls.
12. Only a whole line, just as its client sent it, is ever carried out.
13. A console that has sent a well-formed request never loses its connection to a mistyped command, or to make room.

## Other rules
- `call` may put a repeat speaker ahead of other repeat speakers, even those who have had fewer turns.
- Calling an interjector needs a free channel, since they've only borrowed the speaker's.
- A speaker can't join the queue again until their speech has ended.
- A speaker's clock keeps running while the chair's microphone is on.
- A paused speaker can still decline an offer, stop, or take their card out.
- A card can't be cancelled.
- A request to speak can only be withdrawn at a desk.
- A refused `insert` gets the first that applies of `no_such_desk`, `no_such_card`, `card_in_use` and `desk_in_use`.
