// The latest events, numbered from 1. When it's full the oldest is dropped, so that a long
// rehearsal never has a command refused for lack of room.
import shared_state { Queue, Visitor }

pub type Journal { capacity: Size, dropped: Size = 0, events: Queue<Text> = Queue() }

// The client is sent the case's name.
pub type Gap = events_dropped | no_such_event

pub fn Journal.new(capacity: Size) -> Journal { Journal { capacity } }

pub fn Journal.visit_tables(edit self, edit visitor: Visitor) { @events.visit(edit visitor) }

// Returns the newest event's number, or 0 if there hasn't been one.
pub fn Journal.latest(self) -> Size { @dropped + @events.size() }

pub fn Journal.add(edit self, event: Str) {
  @events.push_back("{@latest() + 1} {event}")
  if @events.size() > @capacity {
    _ = @events.pop_front()
    @dropped += 1
  }
}

// Returns up to `limit` of the events that follow number `seen`, each beginning with its number.
pub fn Journal.since(self, seen: Size, limit: Size) -> List<Text> {
  if seen < @dropped { fail Gap.events_dropped }
  if seen > @latest() { fail Gap.no_such_event }

  skipped = seen - @dropped
  List.filled_by(
    min(@latest() - seen, limit),
    i => copy (@events.get(skipped + i) else panic("the event is neither dropped nor to come")),
  )
}
