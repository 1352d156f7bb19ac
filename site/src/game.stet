// The night that's being played, and the moves in it.
import ./basement/opponent { manner_in, reply }
import ./blower { Flight }
import ./rules/night { Night }
import ./rules/position { Move }
import ./save
import ./scene/track { Point }
import ./scene/trail { basement_desk, resting_place, trails, your_desk }

pub live night = if blower.flight is some(flight) { flight.before } else { save.night }
pub live round = @night.round
pub live manner = manner_in(@night.round_number())
pub live position = @round.position
pub live board = save.night.round.position.board
pub live verdict = @round.verdict()
pub live is_your_turn = blower.flight is none and @round.is_your_turn()
pub live is_basement_thinking = blower.flight is none and @verdict is none and not @is_your_turn
pub live last_stop = last_stop_in(save.night)

pub live calls_left = save.spent.calls.left(@night)
pub live can_ring = @is_your_turn and save.spent.calls.can_ring(@night)
pub live has_rung = @is_your_turn and save.spent.calls.has_rung(@night)
pub live can_take_back = @is_your_turn and save.spent.take_backs.can_take_back(@night)

// A winning sandwich goes no further than its desk.
fn last_stop_in(tonight: Night) -> Point {
  match tonight.round.verdict() {
    some(:served(:you)) => your_desk
    some(:served(:basement)) => basement_desk
    else => resting_place
  }
}

pub fn play(move: Move) {
  claim before launch(_, launched) { launched == move }
  claim launch.calls.size == 1

  var next = copy save.night
  blower.start(launch(edit next, move) else return)
  save.keep(next)
}

// Makes the move, and returns its flight. It's none if the move is refused.
fn launch(edit tonight: Night, move: Move) -> Flight? {
  // The lap that flies is the move's preview.
  spec start = old tonight.round.position
  claim if result is some(it) {
    start.after(move) == tonight.round.position
      and (it.before, it.move, it.lap) == (old tonight, move, start.preview(move))
  } else {
    identical(tonight, old tonight)
  }

  // The night changes by that one move, which is refused only if the rules refuse it.
  claim if (old tonight).round.after(move) is some(next) {
    result is not none and tonight == Night { ..old tonight, round: next }
  } else {
    result is none
  }

  before = copy tonight
  lap = try tonight.round.play(move)
  trail = trails(tonight.round.position.board, before.round.position.sandwich, lap)[0]
  Flight { before, move, lap, duration: trail.arrival_at(last_stop_in(tonight)) }
}

pub fn ring() {
  save.catch_up()
  if not @can_ring { return }

  var spent = copy save.spent
  spent.calls.ring(save.night)
  save.overwrite(save.night, spent)
}

// Returns the move that was taken back, if one was.
pub fn take_back() -> Move? {
  save.catch_up()
  if not @can_take_back { return none }

  var earlier = copy save.night, spent = copy save.spent
  move = try spent.take_backs.take_back(edit earlier)
  spent.calls.undo_after(earlier)
  save.overwrite(earlier, spent)
  move
}

pub fn start_next_round() {
  var next = copy save.night
  next.start_next_round()
  save.keep(next)
}

pub fn start_new_night() {
  blower.land()
  save.keep(save.fresh_night())
}

task answer {
  run while @is_basement_thinking

  await sleep(1500ms)
  make_reply()
}

fn make_reply() {
  // It never takes your turn, or moves while a lap is flying.
  claim before play(_) { blower.flight is none and @round.position.laps % 2 == 1 }

  // Nothing goes into its move but this round as it stands, and `reply` can't peek at that.
  claim before play(move) { move == reply(@round, manner_in(@night.round_number())) }
  claim play.calls.size == 1

  if not @is_basement_thinking { panic("`answer` stops when the basement stops thinking") }
  play(reply(@round, @manner))
}
