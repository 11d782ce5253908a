// Turns changes in the chamber into events. They come from comparing boards, so that no command can
// forget to report what it changed.
import shared_state { Visitor }
import ./board { Line }
import ./chamber { Chamber }
import ./delegate { Millis }
import ./journal { Journal }

pub type Feed {
  pub readonly journal: Journal,
  pub readonly published: Frozen<List<Line>>,  // The board as of the latest event.

  // The board before the first event, and then each event's line and time.
  pub readonly opening: ProofOnly<List<Line>>,
  pub readonly lines: ProofOnly<List<Line>> = proof_only([]),
  pub readonly times: ProofOnly<List<Millis>> = proof_only([]),
}
  // The journal was given just those events.
  claim @lines.size == @journal.history.size and @times.size == @journal.history.size
  claim every i, text in @journal.history { text == event_text(@times[i], @lines[i]) }

  // A console that has followed them all shows the published board.
  claim board.followed(@opening, @lines) == @published

  claim every method { is_continued_in(old self, self) }

pub spec fn is_continued_in(earlier: Feed, later: Feed) -> Bool {
  earlier.opening == later.opening
    and earlier.lines.is_prefix_of(later.lines)
    and earlier.times.is_prefix_of(later.times)
}

pub fn Feed.new(chamber: Chamber, max_kept_events: Size) -> Feed {
  claim result.published == board.lines(chamber) and board.has_layout_of(result.published, chamber)

  lines = board.lines(chamber)
  Feed {
    journal: Journal.new(max_kept_events),
    opening: proof_only(lines),
    published: Frozen.of(lines),
  }
}

pub fn Feed.visit_tables(edit self, edit visitor: Visitor) {
  claim @published == old @published

  @journal.visit_tables(edit visitor)
}

pub fn Feed.publish(edit self, chamber: Chamber) {
  proved require board.has_layout_of(@published, chamber)
  claim @published == board.lines(chamber) and board.has_layout_of(@published, chamber)

  // Each new event has the chamber's time, and there's none if nothing changed.
  claim if @published == old @published { @lines == old @lines }
  claim every i in old @times.size..@times.size { @times[i] == chamber.now }

  lines = board.lines(chamber)
  changed = board.changes(@published, lines)
  spec history = @journal.history
  for done, line in changed {
    invariant @journal.history.size == history.size + done
    invariant every i in 0..done {
      @journal.history[history.size + i] == event_text(chamber.now, changed[i])
    }

    @journal.add(event_text(chamber.now, line))
  }

  // A console that had followed the old events, and now gets the new ones, has followed them all.
  proof board.following_in_two_parts(@opening, @lines, changed)
  @lines = proof_only(@lines + changed)
  @times = proof_only(@times + changed.map(_ => chamber.now))
  @published = Frozen.of(lines)
}

fn event_text(time: Millis, line: Line) -> Text { "{time} {line.render(time)}" }
