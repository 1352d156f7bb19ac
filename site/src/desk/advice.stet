// What the night porter can tell you: each sandwich that you could make, and where.
import ../basement/deduction { Figure }
import ../basement/opponent { Manner }
import ../rules/position { Move }
import ../rules/round { Round }
import ../rules/sandwich { Stack, crumbs_for, menu }
import ./drafts { tool_for }
import ./suspicions { dangers, risk_from, suspect }

// A legal move, the sandwich that it makes, and the risk that your notes give it.
pub data Tip { move: Move, made: Stack, risk: Figure }

// `tips` has the safest move in each room where the sandwich can be made, safest first.
pub data Entry { made: Stack, crumbs: Int, tips: List<Tip> } where tips.size >= 1

pub fn Entry.risk(self) -> Figure { @tips[0].risk }

// Which of its tips this is, counting from 0.
pub fn Entry.place_of(self, move: Move?) -> Size? { @tips.find_where(tip => tip.move == move) }

// The tip after this one, or the safest if this isn't one of its own.
pub fn Entry.tip_after(self, move: Move?) -> Tip {
  place = @place_of(move) else return @tips[0]
  @tips[(place + 1) % @tips.size]
}

// This tries every reply to every move, which can take a second.
pub fn advise(round: Round, manner: Manner) -> List<Entry> {
  tips = every_tip(round, manner)
  entries = menu.filter_map(made => entry_for(made, tips, round))

  // Your order earns the most crumbs, so it comes first. Ties stay in the menu's order.
  entries.sorted_by(entry => (-entry.crumbs, entry.risk()))
}

fn every_tip(round: Round, manner: Manner) -> List<Tip> {
  hunch = suspect(round, manner)
  round.position.choices().map(choice => Tip {
    move: choice.move,
    made: choice.made,
    risk: risk_from(dangers(round, choice.move, manner), hunch),
  })
}

fn entry_for(made: Stack, tips: [Tip], round: Round) -> Entry? {
  position = round.position
  ranked = tips.filter(tip => tip.made == made).sorted_by(tip => {
    (tip.risk, tip.move.room.number(), tool_for(position, tip.move).place_in_tray())
  })

  if ranked.is_empty() { return none }
  Entry {
    made,
    crumbs: crumbs_for(made, round.your_order, position.seen),
    tips: first_in_each_room(ranked),
  }
}

fn first_in_each_room(tips: [Tip]) -> List<Tip> {
  var kept = List<Tip>()
  for tip in tips {
    if not kept.any(earlier => earlier.move.room == tip.move.room) { kept.push(tip) }
  }

  kept
}
