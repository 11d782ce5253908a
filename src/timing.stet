// Timed speeches.
part of chamber

// The claims have these terms of their own, so that a slip in the code's can't change them too.
pub spec fn is_making_timed_speech(delegate: Delegate) -> Bool {
  delegate.role is :speaking and delegate.timing is not none
}

spec fn spoken_time(speaker: Delegate) -> Int { speaker.used - speaker.used_when_called }

// For an untimed speech, this is just what's left of the allowance.
pub spec fn remaining_time(speaker: Delegate) -> Int {
  left = speaker.allowance - speaker.used
  timing = speaker.timing else return left
  min(timing.limit + speaker.grace - spoken_time(speaker), left)
}

pub spec fn is_in_warning_time(delegate: Delegate) -> Bool {
  delegate.role is :speaking
    and delegate.timing is some(timing)
    and remaining_time(delegate) <= timing.warn
}

pub spec fn is_in_protected_time(delegate: Delegate) -> Bool {
  delegate.role is :speaking
    and delegate.timing is some(timing)
    and (spoken_time(delegate) < timing.protect or remaining_time(delegate) <= timing.protect)
}

// With none, speeches are untimed. One that has already begun keeps the timing that it began with.
pub fn Chamber.set_timing(edit self, timing: Timing?) {
  claim @timing == timing and @delegates == old @delegates

  @timing = timing
}

pub fn Chamber.give_grace(edit self, desk: Int, extra: Grant) {
  // Any timed speech can be given more, paused or not.
  claim succeeds == any was in old @delegates { was.desk == desk and is_making_timed_speech(was) }

  // This desk's speech gets exactly the extra time, and nothing else changes.
  claim every i, was in old @delegates {
    @delegates[i]
      == if succeeds and was.desk == desk {
        Delegate { ..was, grace: was.grace + extra }
      } else {
        was
      }
  }

  edit speaker = @delegates[@speaker_at(desk)]
  if speaker.timing is none { fail Refusal.not_timed }
  speaker.grace += extra
}
