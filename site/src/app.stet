import widgets/toasts
import widgets/tooltips

import ./game { game }
import ./rules/deal { deal }
import ./views/plan { Plan, Tools }
import ./views/tally { Tally }

view Page() {
  live play = game(deal(:barge, 1))

  <main>
    <Plan play={@play}/>
    <Tools play={@play}/>
    <Tally play={@play}/>
  </main>
  <toasts.ToastList/>
  <tooltips.Tooltips/>
}
