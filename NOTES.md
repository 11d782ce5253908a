# Notes

## Open questions
- **Is a delegate whose card is out of its desk still "waiting"?** They keep their place, but have no microphone, so the chair's call passes over them until the card is back. A repeat speaker can therefore be called while a first-time speaker is walking to another desk. The alternative would let someone who has gone home hold up their side.
- **Should there be a limit on a speaker's interjections?** Here there's none, and the speaker's microphone stays open while their clock is paused. So with a friend who keeps offering, a speaker can hold the floor far beyond their allowance, until the chair stops them. The alternatives are a limit for each speech, no offers from the speaker's own side, or closing the speaker's microphone meanwhile.
- **Does the limit count the chair's microphone?** Here it does, and one channel is always kept for the chair, so nobody is cut off when the chair speaks.
- **Is an allowance for one speech, or for the whole debate?** Here it's for the whole debate, since used time follows the card.
- **What does "by side" mean?** Here government, opposition and crossbench take turns.
- **Should only the chair's console be able to give the chair's commands?** The spec has no sign-in, so any connection may play any desk, or the chair.
- **Should a full server make room for the chair's whole console?** Here a console that connects then can switch the chair's microphone, but gets `server_full` for anything else, such as `next` or `status`. A connection that has sent a request is never closed to make room. The alternative is to close an idle one, which may be a desk's, or to keep one for a console that signs in.

## Rules that must always hold
1. The chair can always be heard.
2. No more microphones are open than the limit allows.
3. A first-time speaker who is waiting at a desk goes before every repeat speaker on their side.
4. My used time and my place in the queue follow my card to another desk.
5. My clock runs only while I have the floor, and stands still during an interjection that I accepted.
6. Nobody's clock runs past their allowance, and their speech ends when it's used up.
7. A console that follows the events sees the same as one that polls.

## Other rules
- A speaker's clock keeps running while the chair's microphone is on.
- A speaker who removes their card has ended that speech, and it still counts as a turn.
- A speaker can't join the queue again until their speech has ended.
- An interjection isn't a turn, uses none of the interjector's allowance, and keeps their place in the queue. Anyone at a desk may offer one, even on the speaker's own side or with no time left.
- A speaker has one interjection at a time, and their own microphone stays open during it.
- An offer stands until it's answered or taken back, or the speech ends. It still stands after `no_channel`.
- A delegate who is called while offering or interjecting gives that up and takes the floor. The call still needs a free channel.
- A card's side can't be changed, and a card can't be cancelled. A request can only be withdrawn at a desk.
- `reset` drops extensions, gives the first turn to the government, and leaves the chair's microphone and the event numbers as they are.
- A blank line gets no reply.
