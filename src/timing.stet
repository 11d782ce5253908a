// Timed speeches.
part of chamber

// With none, speeches are untimed. One that has already begun keeps the timing that it began with.
pub fn Chamber.set_timing(edit self, timing: Timing?) {
  claim @timing == timing and @delegates == old @delegates

  @timing = timing
}

pub fn Chamber.give_grace(edit self, desk: Int, extra: Grant) {
  // Any timed speech can be given more, paused or not.
  claim succeeds == any was in old @delegates {
    was.desk == desk and was.role is :speaking and was.timing is not none
  }

  // This desk's speech gets exactly the extra time, and nothing else changes.
  claim every i, was in old @delegates {
    @delegates[i]
      == if succeeds and was.desk == desk {
        Delegate { ..was, grace: was.grace + extra }
      } else {
        was
      }
  }

  edit speaker = @delegates[@speaker_at(desk)]
  if speaker.timing is none { fail Refusal.not_timed }
  speaker.grace += extra
}
