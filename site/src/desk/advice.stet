// What the night porter can tell you: each sandwich that you could make, and where.
import ../basement/deduction { Figure }
import ../basement/opponent { Manner }
import ../rules/position { Move }
import ../rules/round { Round }
import ../rules/sandwich { Stack, crumbs_for, is_on_the_menu, menu }
import ./drafts { tool_for }
import ./suspicions { dangers, risk_from, suspect }

// A legal move, the sandwich that it makes, and the risk that your notes give it.
pub data Tip { move: Move, made: Stack, risk: Figure }

// `tips` has the safest move in each room where the sandwich can be made, safest first.
pub data Entry { made: Stack, crumbs: Int, tips: List<Tip> } where tips.size >= 1

pub fn Entry.risk(self) -> Figure { @tips[0].risk }

// Which of its tips this is, counting from 0.
pub fn Entry.place_of(self, move: Move?) -> Size? { @tips.find_where(tip => tip.move == move) }

// The tip after this one, or the safest if this isn't one of its own.
pub fn Entry.tip_after(self, move: Move?) -> Tip {
  claim @tips.has(result)
  claim if @tips.all(tip => tip.move != move) { result == @tips[0] }

  place = @place_of(move) else return @tips[0]
  @tips[(place + 1) % @tips.size]
}

spec fn risk_in_notes(move: Move, round: Round, manner: Manner) -> Figure {
  risk_from(dangers(round, move, manner), suspect(round, manner))
}

// This tries every reply to every move, which can take a second.
pub fn advise(round: Round, manner: Manner) -> List<Entry> {
  // Each sandwich that you can make is listed once, and no move makes it at a lower risk.
  claim result.all_distinct(entry => entry.made)
  claim every move: Move {
    if round.position.after(move) is some(next) {
      any entry in result {
        entry.made == next.sandwich and entry.risk() <= risk_in_notes(move, round, manner)
      }
    }
  }

  // Each of an entry's moves is legal and makes its sandwich, at the risk that your notes give.
  claim every entry in result {
    every tip in entry.tips {
      round.position.after(tip.move)?.sandwich == entry.made
        and tip.risk == risk_in_notes(tip.move, round, manner)
    }
  }

  claim every entry in result {
    entry.crumbs == crumbs_for(entry.made, round.your_order, round.position.seen)
  }

  tips = every_tip(round, manner)
  prove every tip in tips { menu.has(tip.made) } by { is_on_the_menu(tip.made) }
  entries_from(tips, round)
}

// The porter can't peek at the basement's order.
pub proof fn advice_ignores_its_order(round: Round, other_order: Stack, manner: Manner) {
  claim advise(round, manner) == advise(Round { ..round, basement_order: other_order }, manner)
}

fn every_tip(round: Round, manner: Manner) -> List<Tip> {
  claim every tip in result {
    round.position.after(tip.move)?.sandwich == tip.made
      and tip.risk == risk_in_notes(tip.move, round, manner)
  }

  claim every move: Move {
    if round.position.after(move) is some(next) {
      any tip in result { tip.move == move and tip.made == next.sandwich }
    }
  }

  hunch = suspect(round, manner)
  round.position.choices().map(choice => Tip {
    move: choice.move,
    made: choice.made,
    risk: risk_from(dangers(round, choice.move, manner), hunch),
  })
}

// Whether each of these sandwiches that a tip makes is listed once, with its crumbs, only its own
// tips, and the lowest of their risks.
spec fn sums_up(entries: [Entry], tips: [Tip], round: Round, sandwiches: [Stack]) -> Bool {
  entries.all_distinct(entry => entry.made)
    and every entry in entries {
      entry.crumbs == crumbs_for(entry.made, round.your_order, round.position.seen)
        and every tip in entry.tips { tips.has(tip) and tip.made == entry.made }
    }
    and every tip in tips {
      if sandwiches.has(tip.made) {
        any entry in entries { entry.made == tip.made and entry.risk() <= tip.risk }
      }
    }
}

// Your order earns the most crumbs, so it comes first. Ties stay in the menu's order.
fn entries_from(tips: [Tip], round: Round) -> List<Entry> {
  claim sums_up(result, tips, round, menu)

  in_menu_order(tips, round).sorted_by(entry => (-entry.crumbs, entry.risk()))
}

fn in_menu_order(tips: [Tip], round: Round) -> List<Entry> {
  claim sums_up(result, tips, round, menu)

  var entries = List<Entry>()
  for index, made in menu {
    invariant sums_up(entries, tips, round, menu[..index])
    invariant every entry in entries { menu[..index].has(entry.made) }

    if entry_for(made, tips, round) is some(entry) { entries.push(entry) }
  }

  entries
}

fn entry_for(made: Stack, tips: [Tip], round: Round) -> Entry? {
  claim if result is some(entry) {
    entry.made == made
      and entry.crumbs == crumbs_for(made, round.your_order, round.position.seen)
      and every tip in entry.tips { tips.has(tip) and tip.made == made }
  }

  claim every tip in tips {
    if tip.made == made { result is some(entry) and entry.risk() <= tip.risk }
  }

  position = round.position
  ranked = tips.filter(tip => tip.made == made).sorted_by(tip => {
    (tip.risk, tip.move.room.number(), tool_for(position, tip.move).place_in_tray())
  })

  if ranked.is_empty() { return none }
  Entry {
    made,
    crumbs: crumbs_for(made, round.your_order, position.seen),
    tips: first_in_each_room(ranked),
  }
}

fn first_in_each_room(tips: [Tip]) -> List<Tip> {
  claim result.first() == tips.first() and every tip in result { tips.has(tip) }

  var kept = List<Tip>()
  for tip in tips {
    if not kept.any(earlier => earlier.move.room == tip.move.room) { kept.push(tip) }
  }

  kept
}
