// The starting stacks, which stay in view whatever the crane is doing.
import ../game { game }
import ./container { Stacks, bay_width, box_height }

pub view Plan(play: game) {
  start = play.clues.start
  width = bay_width(start.stacks.size)
  height = F64(start.stacks[0].size) * box_height

  <section id="plan" class="paper" aria-labelledby="plan-title">
    <header>
      <h2 id="plan-title">"Stowage plan"</h2>
      <p>"The bay before the first lift"</p>
    </header>
    <svg
      viewBox="-14 {-height - 6.0} {width + 28.0} {height + 20.0}"
      role="group"
      aria-label="Starting stacks"
    >
      <path class="hold" d="M-9 {-height}V7H{width + 9.0}V{-height}"/>
      <Stacks play={play} bay={start} takes_focus={true}/>
    </svg>
    <p>"Boxes in the way go to the shortest other stack. Ties go left."</p>
  </section>
}
