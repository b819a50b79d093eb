// The bar along the top, for choosing a ship and a job.
import icons { Icon }

import ../logbook
import ../rules/job { Job }
import ../rules/ship { Ship }

pub view Masthead(job: Job, on.help) {
  <header>
    <h1><img src="/icon.svg" alt=""/>"The Crane Driver's Tally"</h1>
    <nav class="ships" aria-label="Ships">
      for ship in Ship.all { <ShipLink ship={ship} current={job}/> }
    </nav>
    <nav class="jobs" aria-label="Jobs">
      <JobLink job={job.plus(-1)} aria-label="Previous job">
        <Icon name={icons.chevron_left}/>
      </JobLink>
      <span id="job">
        "Job {job.number}"
        if logbook.record_of(job).is_solved {
          <span class="tick" role="img" aria-label="solved">"✓"</span>
        }
      </span>
      <JobLink job={job.plus(1)} aria-label="Next job"><Icon name={icons.chevron_right}/></JobLink>
    </nav>
    <button class="plain help-button" aria-label="How to play" on.click={on.help()}>
      <Icon name={icons.circle_question_mark}/><span>"How to play"</span>
    </button>
  </header>
}

view ShipLink(ship: Ship, current: Job) {
  is_current = ship == current.ship
  solved = logbook.solved_count(ship)

  <JobLink
    job={if is_current { current } else { logbook.first_unsolved(ship) }}
    aria-current={if is_current { "page" }}
  >
    <b>{ship.title}</b>
    <small>
      if solved == 0 { "{ship.boxes()} boxes" } else { "{solved} solved" }
    </small>
  </JobLink>
}

pub fn address_of(job: Job) -> Href { "?ship={job.ship.name}&job={job.number}" }

pub view JobLink(job: Job?, children: view(), ...a) {
  if job is some(to) {
    <a href={address_of(to)} ...>children()</a>
  } else {
    <span class="no-job">children()</span>
  }
}
