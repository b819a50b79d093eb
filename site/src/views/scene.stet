// The harbor, where the crane acts out the replay.
import icons { Icon }

import ../crane { crane }
import ../game { game }
import ./container { Container, Stacks }
import ./finish { Bunting, Certificate }
import ./harbor { Harbor }
import ./icon_button { IconButton }
import ./scenery { Backdrop, Gantry, Hoist, Hull, Quay, Truck }

const truck_range = 420.0

pub view Scene(play: game, animation: crane) {
  live harbor = Harbor.of(play.ship)
  live pose = @harbor.pose(play.replay, animation.playhead)

  is_over = play.is_finished and animation.is_caught_up
  top = @harbor.boom_y - 64.0

  <section id="scene" class.finished={play.is_finished} aria-label="The crane's replay">
    <svg
      viewBox="-56 {top} {@harbor.quay_x + 326.0} {68.0 - top}"
      preserveAspectRatio="xMidYMax meet"
    >
      <g aria-hidden="true">
        <Backdrop harbor={@harbor}/>
        <Quay harbor={@harbor}/>
        <Hull harbor={@harbor} name={play.ship.title}/>
        <Gantry harbor={@harbor}/>
      </g>
      <g
        id="truck"
        transform="translate({@harbor.truck.x + @pose.truck_away * truck_range} {@harbor.truck.y})"
        opacity={min(4.0 - 4.0 * @pose.truck_away, 1.0)}
      >
        <Truck/>

        // A click is on the box that was here, even if the digit that it writes brings another.
        if @pose.on_truck is some(box) {
          <Container key={box} play={play} box={box} x={0.0} y={0.0}/>
        }
      </g>
      <g id="aboard"><Stacks play={play} bay={@pose.bay}/></g>
      if @pose.lifted is some((box, point)) {
        <g id="lifted"><Container play={play} box={box} x={point.x} y={point.y}/></g>
      }
      if is_over { <Bunting harbor={@harbor}/> }
      <Hoist harbor={@harbor} spreader={@pose.spreader}/>
    </svg>
    if is_over { <Certificate play={play}/> }
    <Transport play={play} animation={animation}/>
  </section>
}

view Transport(play: game, animation: crane) {
  is_at_start = animation.playhead.turn == 0 and animation.playhead.is_between_turns()

  <div class="transport" role="group" aria-label="Replay">
    <IconButton
      label="Watch from the start"
      disabled={play.replay.turns() == 0}
      on.click={animation.watch_again()}
    >
      <Icon name={icons.rotate_ccw}/>
    </IconButton>
    <IconButton label="Back a turn" disabled={is_at_start} on.click={animation.step_back()}>
      <Icon name={icons.step_back}/>
    </IconButton>
    <span id="ashore">"{animation.playhead.turn} of {play.clues.turns()} ashore"</span>
    <IconButton
      label="Forward a turn"
      disabled={animation.is_caught_up}
      on.click={animation.step_forward()}
    >
      <Icon name={icons.step_forward}/>
    </IconButton>
    <IconButton
      label="Skip to the latest turn"
      disabled={animation.is_caught_up}
      on.click={animation.skip()}
    >
      <Icon name={icons.fast_forward}/>
    </IconButton>
  </div>
}
