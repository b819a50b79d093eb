import router

import ./crane
import ./game { game }
import ./keyboard { keyboard }
import ./logbook
import ./notices { noticeboard }
import ./pointer { pointer }
import ./rules/job { Job }
import ./views/help { Help }
import ./views/masthead { Masthead, address_of }
import ./views/notice { Notice }
import ./views/plan { Plan }
import ./views/radio { Radio }
import ./views/scene { Scene }
import ./views/strip { Strip }
import ./views/tally { Tally }
import ./views/tools { Tools }
import ./waiting_digit { TypingArea, waiting_digit }

view Page() at "/" {
  // This is read just once, so that work in another tab doesn't change this one's job.
  var resumed = logbook.latest_job()
  live named = Job.parse(router.query("ship") else "", router.query("job") else "")
  live job = @named else @resumed

  // An address that names no job would open a different one for a friend, or after a reload.
  task name_the_job {
    run while @named is none

    router.replace(address_of(@job))
  }

  <title>"{@job.ship.title} job {@job.number} · The Crane Driver's Tally"</title>
  <Desk key={@job.name()} job={@job}/>
}

view Desk(job: Job) {
  var is_helping = false
  live notices = noticeboard()
  live play = game(job, @notices)
  live animation = crane.crane(@play.replay, not @play.sheet.is_blank())
  live clicks = pointer(@play)
  live digit = waiting_digit(@play, @notices)
  live keys = keyboard(@play, @animation, @digit)

  <TypingArea digit={@digit} on.keydown={@keys.press(event)}>
    <Masthead job={job} on.help={@is_helping = true}/>
    <main class="ship-{job.ship.name}">
      <Scene play={@play} animation={@animation}/>
      <Radio play={@play}/>
      <Plan play={@play}/>
      <Tools play={@play} digit={@digit}/>
      <Tally play={@play}/>
      <Strip play={@play} animation={@animation}/>
      <Notice text={@digit.prompt else @notices.text}/>
    </main>
    if @is_helping { <Help on.close={@is_helping = false}/> }
  </TypingArea>
}
