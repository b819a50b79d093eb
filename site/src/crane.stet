// The state of the crane's animation, which chases the replay as the player's numbers change it.
import ./rules/playhead { Playhead }
import ./rules/replay { Replay }

const ms_for_a_lift = 1300.0
const ms_for_a_still_bay = 1000.0

// A job that's resumed opens at its latest turn, and a new one acts out any that its labels give.
pub helper crane(replay: Replay, is_resumed: Bool) {
  var last_playhead = Playhead.at(replay, if is_resumed { replay.turns() } else { 0 })

  // The turn that the player has asked the crane to stop at.
  var hold: Int? = none

  // With reduced motion, the crane jumps to its goal unless the player has asked to watch. Then
  // this is how long the bay has been showing.
  var watched_ms: F64? = none

  pub live playhead = @last_playhead.following(replay)
  live goal = min(@hold else replay.turns(), replay.turns())
  pub live is_moving = @playhead.turn < @goal
  pub live is_caught_up = @playhead.turn == replay.turns()

  task follow_new_numbers {
    restart on replay.order

    @last_playhead = @playhead
    @hold = none
    @watched_ms = none
  }

  task drive {
    run while @is_moving

    var last_frame = await Window.next_frame()
    while @is_moving {
      now = await Window.next_frame()
      advance(min(now - last_frame, 250.0))
      last_frame = now
    }
  }

  fn advance(ms: F64) {
    if Window.matches_media("(prefers-reduced-motion: reduce)") {
      advance_without_motion(ms)
    } else if @is_moving {
      // The driver hurries when there's a backlog.
      haste = min(1.0 + 0.4 * F64(@goal - @playhead.turn - 1), 3.5)
      @last_playhead = @playhead.advanced(replay, haste * ms / ms_for_a_lift)
    }
  }

  fn advance_without_motion(ms: F64) {
    match @watched_ms {
      none => @last_playhead = Playhead.at(replay, @goal)
      some(shown) if shown + ms < ms_for_a_still_bay => @watched_ms = shown + ms
      else => show(min(@playhead.turn + 1, @goal), @goal)
    }
  }

  // Jumps to the start of one turn, and plays until the start of another.
  pub fn show(from: Int, until: Int) {
    @last_playhead = Playhead.at(replay, from)
    @hold = until
    @watched_ms = 0.0
  }

  pub fn watch_again() { show(0, replay.turns()) }

  pub fn skip() { show(replay.turns(), replay.turns()) }

  pub fn step_back() {
    turn = if @playhead.is_between_turns() { max(@playhead.turn - 1, 0) } else { @playhead.turn }
    show(turn, turn)
  }

  pub fn step_forward() {
    @hold = @playhead.turn + 1
    @watched_ms = none
  }
}
