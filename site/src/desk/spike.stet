// The slips that have come up from the basement in this round, with the newest on top.
import ../basement/slips { deductions }
import ../basement/story
import ../game
import ../rules/night { Night }
import ../rules/position { laps_per_floor }
import ../rules/round { Round }
import ../rules/sandwich { Stack }

data Slip { heading: Text, words: Text, guess: Text? = none }

fn slips_for(night: Night) -> List<Slip> {
  (round, round_number) = (night.round, night.round_number())
  var slips: List<Slip> = [
    Slip { heading: "Round {round_number}", words: story.greeting(round_number) },
  ]
  deduced = deductions(round, round_number)

  // The lap that ends a round gets a verdict instead.
  laps = round.position.laps - Int(round.verdict() is not none)
  for lap in 1..=laps {
    if lap % laps_per_floor == 0 {
      slips.push(Slip {
        heading: "Re: the lights",
        words: story.on_blackout(round_number, lap / laps_per_floor),
      })
    }

    if round.turns[lap - 1].mover == :you {
      deduction = deduced[lap / 2]
      slips.push(Slip {
        heading: "{deduction.certainty} sure",
        words: deduction.remark,
        guess: deduction.guess.sentence(),
      })
    }
  }

  slips
}

// While a round is on, no slip depends on your order, or on the seed that dealt it.
pub proof fn slips_ignore_your_order(night: Night, other_order: Stack, other_seed: u32) {
  spec round = Round { ..night.round, your_order: other_order }
  claim if round.verdict() is none and night.round.verdict() is none {
    slips_for(night) == slips_for(Night { ..night, seed: other_seed, round })
  }
}

live received = slips_for(game.night)

pub view Spike() {
  var shown = List<Slip>()

  task show_arrivals {
    restart on @received

    // A take-back only takes slips away, and leaves the rest where they are.
    if not @shown.starts_with(@received) { Window.scroll("spike", 0, 0) }
    @shown = @received
  }

  newest = @received.last() else panic("a round opens with a greeting")

  // spike.css sizes the frame by a hidden copy of these words.
  <div class="frame" data-newest="{newest.words} {newest.guess else ""}">
    <section
      id="spike"
      class="spike"
      role="log"
      aria-label="Slips from the basement"
      tabindex="0"
      key={game.night.round_number()}
    >
      for number, slip in reverse @received key number {
        <Paper heading={slip.heading} class.pink={slip.guess is not none}>
          {slip.words}
          if slip.guess is some(guess) { " " <strong>{guess}</strong> }
        </Paper>
      }
    </section>
  </div>
}

pub view Paper(heading: Str, children: view(), ...article) {
  <article class="slip" ...>
    <header><span>"From the basement"</span><span class="stamp">{heading}</span></header>
    <p>children()</p>
  </article>
}
