// Timed speeches.
part of chamber

// With none, speeches are untimed. One that has already begun keeps the timing that it began with.
pub fn Chamber.set_timing(edit self, timing: Timing?) {
  claim @timing == timing and @delegates == old @delegates

  @timing = timing
}
