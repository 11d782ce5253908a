// Timed speeches.
part of chamber

// The claims have these terms of their own, so that a slip in the code's can't change them too.
pub spec fn is_making_timed_speech(delegate: Delegate) -> Bool {
  delegate.role is :speaking(speech) and speech.timing is not none
}

spec fn spoken_time(speaker: Delegate, speech: Speech) -> Int {
  speaker.used - speech.used_when_called
}

// For an untimed speech, this is just what's left of the allowance.
pub spec fn remaining_time(speaker: Delegate, speech: Speech) -> Int {
  left = speaker.allowance - speaker.used
  timing = speech.timing else return left
  min(timing.limit + speech.grace - spoken_time(speaker, speech), left)
}

pub spec fn is_in_warning_time(delegate: Delegate) -> Bool {
  delegate.role is :speaking(speech)
    and speech.timing is some(timing)
    and remaining_time(delegate, speech) <= timing.warn
}

pub spec fn is_in_protected_time(delegate: Delegate) -> Bool {
  delegate.role is :speaking(speech)
    and speech.timing is some(timing)
    and (spoken_time(delegate, speech) < timing.protect
      or remaining_time(delegate, speech) <= timing.protect)
}

// With none, speeches are untimed. One that has already begun keeps the timing that it began with.
pub fn Chamber.set_timing(edit self, timing: Timing?) {
  claim @timing == timing and @delegates == old @delegates

  @timing = timing
}

pub fn Chamber.give_grace(edit self, desk: Int, extra: Grant) {
  // Any timed speech can be given more, paused or not.
  claim succeeds == any was in old @delegates { was.desk == desk and is_making_timed_speech(was) }

  // This desk's speech gets exactly the extra time, and nothing else changes.
  claim every i, was in old @delegates {
    if succeeds and was.desk == desk {
      was.role is :speaking(speech)
        and @delegates[i]
          == Delegate { ..was, role: :speaking(Speech { ..speech, grace: speech.grace + extra }) }
    } else {
      @delegates[i] == was
    }
  }

  (speaker, speech) = @speaker_at(desk)
  if speech.timing is none { fail Refusal.not_timed }
  @delegates[speaker].role = :speaking(Speech { ..speech, grace: speech.grace + extra })
}
