// The short message that's showing, if there is one.
const time_for_a_notice = 5s

pub helper noticeboard() {
  pub var text: Text? = none

  pub action say(words: Text) {
    restart if running

    @text = words
    await sleep(time_for_a_notice)
    @text = none
  }

  pub fn hush() { @text = none }
}
