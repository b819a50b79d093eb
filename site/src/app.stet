import widgets/toasts
import widgets/tooltips

import ./crane { crane }
import ./game { game }
import ./views/plan { Plan, Tools }
import ./views/radio { Radio }
import ./views/scene { Scene }
import ./views/strip { Strip }
import ./views/tally { Tally }

view Page() {
  live play = game(:barge, 1)
  live gantry = crane(@play.replay)

  <main>
    <Scene play={@play} gantry={@gantry}/>
    <Radio play={@play}/>
    <Plan play={@play}/>
    <Tools play={@play}/>
    <Tally play={@play}/>
    <Strip play={@play}/>
  </main>
  <toasts.ToastList/>
  <tooltips.Tooltips/>
}
