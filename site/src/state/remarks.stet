// A sentence about what the player just tried. It lasts until the marks change, or it has been
// read.
pub var current: Text? = none

pub action tell(take sentence: Text) {
  restart if running

  @current = sentence
  await sleep(8s)
  @current = none
}

pub fn hush() { @current = none }
