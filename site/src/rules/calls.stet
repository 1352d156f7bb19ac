// Your calls to the night porter. They aren't part of the Night, so the basement can't hear them.
import json { Json }
import ./night { Night }

const calls_per_round = 2

// The turn on which you rang, and whether a take-back has since undone that turn.
pub data Call { round_number: Int, laps: Int, is_undone: Bool = false }

// One night's calls. Those of earlier rounds are kept, so that none is ever handed back.
pub type Calls { pub readonly made: List<Call> = [] }
  // You never get more than two calls in a round.
  // allow(slow-guard): a night has at most ten calls.
  claim every call in @made { @made.count(it => it.round_number == call.round_number) <= 2 }

pub Calls is Json

pub fn Calls.new() -> Calls { Calls {} }

fn call_now(night: Night) -> Call {
  Call { round_number: night.round_number(), laps: night.round.position.laps }
}

pub fn Calls.left(self, night: Night) -> Int {
  calls_per_round - @made.count(call => call.round_number == night.round_number())
}

pub fn Calls.has_rung(self, night: Night) -> Bool { @made.has(call_now(night)) }

pub fn Calls.can_ring(self, night: Night) -> Bool {
  night.round.is_your_turn() and @left(night) > 0 and not @has_rung(night)
}

// Does nothing if you can't ring.
pub fn Calls.ring(edit self, night: Night) {
  // It spends one call, just when it's your turn, you have one left and you haven't rung already.
  spec now = Call { round_number: night.earlier_winners.size + 1, laps: night.round.position.laps }
  spec is_your_turn = night.round.verdict() is none and now.laps % 2 == 0
  spec spent = (old @made).count(call => call.round_number == now.round_number)
  claim if is_your_turn and spent < 2 and not (old @made).has(now) {
    @made == old @made + [now]
  } else {
    identical(self, old self)
  }

  if @can_ring(night) { @made.push(call_now(night)) }
}

// For a night that has just gone back a turn. A call on a later turn stays spent, but it mustn't
// pay for a second list when that lap comes round again.
pub fn Calls.undo_after(edit self, night: Night) {
  // No call is handed back, and none is left to pay for a list on a later turn of this round.
  spec number = night.earlier_winners.size + 1
  spec laps = night.round.position.laps
  claim @made.map(call => call.round_number) == (old @made).map(call => call.round_number)
  claim every call in @made {
    call.round_number != number or call.laps <= laps or call.is_undone
  }

  // The list of the turn that you go back to is there just if it was before.
  claim @has_rung(night) == (old self).has_rung(night)

  now = call_now(night)
  @made = @made.map(call => if call.round_number == now.round_number and call.laps > now.laps {
    Call { ..call, is_undone: true }
  } else {
    call
  })
}
