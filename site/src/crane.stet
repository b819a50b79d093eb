// The state of the crane's animation, which chases the replay as the player's numbers change it.
import ./rules/playhead { Playhead }
import ./rules/replay { Replay }

const ms_for_a_lift = 1300.0

// A job that's resumed opens at its latest turn, and a new one acts out any that its labels give.
pub helper crane(replay: Replay, is_resumed: Bool) {
  var last_playhead = Playhead.at(replay, if is_resumed { replay.turns() } else { 0 })

  // The turn that the player has asked the crane to stop at.
  var hold: Int? = none

  pub live playhead = @last_playhead.following(replay)
  live goal = min(@hold else replay.turns(), replay.turns())
  pub live is_moving = @playhead.turn < @goal
  pub live is_caught_up = @playhead.turn == replay.turns()

  task follow_new_numbers {
    restart on replay.order

    @last_playhead = @playhead
    @hold = none
  }

  task drive {
    run while @is_moving

    var last_frame = await Window.next_frame()
    while @is_moving {
      now = await Window.next_frame()
      advance(min(now - last_frame, 250.0))
      last_frame = now
    }
  }

  fn advance(ms: F64) {
    if Window.matches_media("(prefers-reduced-motion: reduce)") {
      @last_playhead = Playhead.at(replay, @goal)
    } else if @is_moving {
      // The driver hurries when there's a backlog.
      haste = min(1.0 + 0.4 * F64(@goal - @playhead.turn - 1), 3.5)
      @last_playhead = @playhead.advanced(replay, haste * ms / ms_for_a_lift)
    }
  }

  // Jumps to the start of one turn, and plays until the start of another.
  pub fn show(from: Int, until: Int) {
    @last_playhead = Playhead.at(replay, from)
    @hold = until
  }

  pub fn watch_again() { show(0, replay.turns()) }

  pub fn skip() { show(replay.turns(), replay.turns()) }

  pub fn step_back() {
    turn = if @playhead.is_between_turns() { max(@playhead.turn - 1, 0) } else { @playhead.turn }
    show(turn, turn)
  }

  pub fn step_forward() { @hold = @playhead.turn + 1 }
}
