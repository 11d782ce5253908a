// The latest events, numbered from 1. When it's full the oldest is dropped, so that a long
// rehearsal never has a command refused for lack of room.
import shared_state { Table, Visitor }

pub type Journal {
  pub readonly capacity: Size,
  pub readonly latest: Size = 0,  // The newest event's number, or 0 if there hasn't been one.
  events: Table<Size, Text> = Table(),

  // Every event that was ever added, without its number.
  pub readonly history: ProofOnly<List<Text>> = proof_only([]),
}
  claim @latest == @history.size

  // It keeps as many of the latest events as it has room for, each under its number, and no others.
  claim every number: Size {
    @events.has(number) == (max(@latest - @capacity, 0) < number <= @latest)
  }
  claim every number in 1..=@latest {
    if number > @latest - @capacity { @events.get(number) == "{number} {@history[number - 1]}" }
  }

  claim every method { @capacity == old @capacity }
  claim every method except [add] { @history == old @history }

// The client is sent the case's name.
pub type Gap = events_dropped | no_such_event

pub fn Journal.new(capacity: Size) -> Journal {
  claim result.capacity == capacity and result.history.is_empty()

  Journal { capacity }
}

pub fn Journal.visit_tables(edit self, edit visitor: Visitor) { @events.visit(edit visitor) }

pub fn Journal.add(edit self, event: Str) {
  claim @history == old @history + [event]

  @latest += 1
  @events.put(@latest, "{@latest} {event}")
  @history = proof_only(@history + [event])
  if @latest > @capacity { @events.remove(@latest - @capacity) }
}

// Returns up to `limit` of the events that follow number `seen`, each beginning with its number.
pub fn Journal.since(self, seen: Size, limit: Size) -> List<Text> {
  // **Events.** A reader gets the very next events, as they were added, or is told that it can't.
  claim if seen > @history.size {
    fails Gap.no_such_event
  } else if @history.size - seen > @capacity {
    fails Gap.events_dropped
  } else {
    succeeds
      and result.size == min(@history.size - seen, limit)
      and every i, event in result { event == "{seen + i + 1} {@history[seen + i]}" }
  }

  if seen < @latest - @capacity { fail Gap.events_dropped }
  if seen > @latest { fail Gap.no_such_event }

  List.filled_by(min(@latest - seen, limit), i => copy @events.at(seen + i + 1))
}
