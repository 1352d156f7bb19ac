// The night porter, and the bell that fetches him.
import icons { Icon }
import worker
import ../focus { focused_id }
import ../game
import ../rules/round { Round }
import ../scene/fillings { StackPicture }
import ../workbench
import ./advice { Entry, advise }

data Answer { round: Round, entries: List<Entry> }

var answer: Answer? = none

// It's none while he's looking, since an earlier turn's list wouldn't be true now.
live entries = if @answer is some(it) and it.round == game.round { it.entries } else { none }

// This is too slow for the page's own thread, which only does it if no worker can be had.
task try_every_pipe {
  run while game.has_rung
  restart on game.round

  (round, manner) = (copy game.round, game.manner)
  found = if await has_worker() { await worker.run(() => advise(round, manner)) } else { none }
  @answer = Answer { round, entries: found else advise(round, manner) }

  // On a phone the list may have come below the edge of the screen. Ringing gave it the focus, so
  // without that you've gone on to something else or didn't ring here, and the page stays put.
  if focused_id(among: "#porter") is not none { Window.scroll_into_view("porter") }
}

// A worker's script has to be fetched, and a stalled connection would never say no. Only this empty
// job is timed, so a slow device that has a worker still gets to use it.
fn has_worker() -> Bool {
  await race(
    () => await worker.run(() => true) else false,
    () => {
      await sleep(1500ms)
      false
    },
  )
}

pub fn ring() {
  if not game.can_ring { return }
  game.ring()
  Window.focus("porter")
}

fn pick(entry: Entry) { workbench.pick(entry.tip_after(workbench.picked).move) }

fn remark() -> Str {
  listed = @entries else return "Keep your hair on. I'm just trying the pipes."
  if listed.any(entry => entry.made == game.round.your_order) {
    return "That first one's yours, I believe. Not a word downstairs."
  }

  if game.calls_left == 0 { return "That's the lot. Don't ring again, I've a kettle on." }
  "That's all these pipes will do. I've known them forty years."
}

pub view Bell() {
  <button
    class="bell"
    aria-label="Ring the porter"
    aria-describedby="calls-left"
    disabled={not game.can_ring}
    on.click={ring()}
  >
    <Icon name={icons.concierge_bell}/>
    "Ring the porter"
    <small id="calls-left">"{game.calls_left.with_noun("call", "calls")} left"</small>
  </button>
}

pub view Porter() {
  <section id="porter" class="porter" aria-label="The porter's list" tabindex="-1">
    <header>
      <Portrait/>
      <h2>"Mr. Tibbs, night porter"</h2>
      <p role="status">{remark()}</p>
    </header>
    if @entries is some(listed) {
      <ol>
        for entry in listed key entry.made { <li><Tag entry={entry}/></li> }
      </ol>
    }
  </section>
}

view Tag(entry: Entry) {
  is_yours = entry.made == game.round.your_order
  place = entry.place_of(workbench.picked)

  <button
    class="plain tag"
    class.yours={is_yours}
    class.picked={place is not none}
    on.click={pick(entry)}
  >
    if is_yours { <span class="mark">"Your order"</span> }
    <StackPicture stack={entry.made}/>
    <span class="crumbs">{entry.crumbs.with_noun("crumb", "crumbs")}</span>
    <span class="odds">"{entry.risk()} risk"</span>
    if place is some(index) {
      <span class="place">"{index + 1} of {entry.tips.size}"</span>
    }
  </button>
}

view Portrait() {
  <svg class="portrait" viewBox="0 0 60 60" aria-hidden="true">
    <rect width="60" height="60" fill="#f0c877" stroke="none"/>
    <path d="M6 62q2-13 17-14h14q15 1 17 14Z" fill="#7d2a24"/>
    <path d="M17 30a4 4 0 1 0 1 7M43 30a4 4 0 1 1-1 7" fill="#f0bd98"/>
    <path d="M17 22v14q0 16 13 16t13-16V22Z" fill="#f0bd98"/>
    <path d="M16 21 11 12Q30 1 49 12l-5 9Z" fill="#7d2a24"/>
    <path d="M15 21q15-4 30 0q-3 6-15 6t-15-6" fill="#33261f"/>
    <circle cx="30" cy="13" r="3" fill="#e0ac4f"/>
    <path d="M21 32h6m-5 0q2 3 4 0M33 32h6m-5 0q2 3 4 0" fill="none"/>
    <path d="M30 39q-11-2-14 8q9 2 14-3q5 5 14 3q-3-10-14-8" fill="#fffaf0"/>
    <ellipse cx="30" cy="37.5" rx="3.4" ry="3" fill="#e58f77"/>
  </svg>
}
