// The slips that have come up from the basement in this round, with the newest on top.
import ../basement/slips { deductions }
import ../basement/story
import ../game
import ../rules/position { laps_per_floor }
import ../rules/round { Round }

data Slip { heading: Text, words: Text, guess: Text? = none }

fn slips_for(round: Round, round_number: Int) -> List<Slip> {
  var slips: List<Slip> = [
    Slip { heading: "Round {round_number}", words: story.greeting(round_number) },
  ]
  deduced = deductions(round, round_number)

  // The lap that ends a round gets a verdict instead.
  laps = round.position.laps - Int(round.verdict() is not none)
  for lap in 1..=laps {
    if lap % laps_per_floor == 0 {
      slips.push(Slip {
        heading: "Re: the lights",
        words: story.on_blackout(round_number, lap / laps_per_floor),
      })
    }

    if round.turns[lap - 1].mover == :you {
      deduction = deduced[lap / 2]
      slips.push(Slip {
        heading: "{deduction.certainty}% sure",
        words: deduction.remark,
        guess: deduction.guess,
      })
    }
  }

  slips
}

live received = slips_for(game.round, game.night.round_number())

pub view Spike() {
  <section
    class="spike"
    role="log"
    aria-label="Slips from the basement"
    tabindex="0"
    key={game.night.round_number()}
  >
    for number, slip in reverse @received key number {
      <Paper heading={slip.heading} class.pink={slip.guess is not none}>
        {slip.words}
        if slip.guess is some(guess) { " " <strong>{guess}</strong> }
      </Paper>
    }
  </section>
}

pub view Paper(heading: Str, children: view(), ...article) {
  <article class="slip" ...>
    <header><span>"From the basement"</span><span class="stamp">{heading}</span></header>
    <p>children()</p>
  </article>
}
