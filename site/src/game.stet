// The night that's being played, and the moves in it.
import json
import storage
import ./basement/opponent { manner_in, reply }
import ./blower { Flight }
import ./rules/diary { Diary, Spent, spent_in }
import ./rules/night { Night }
import ./rules/position { Move }
import ./scene/track { Point }
import ./scene/trail { basement_desk, resting_place, trails, your_desk }

live diary = storage.slot<Diary?>("night", none, on.outside_change: catch_up())

var latest = @diary.value?.replay() else fresh_night()
pub var is_first_visit = @diary.value is none
var is_behind = false

pub live night = if blower.flight is some(flight) { flight.before } else { @latest }
pub live round = @night.round
pub live manner = manner_in(@night.round_number())
pub live position = @round.position
pub live board = @latest.round.position.board
pub live verdict = @round.verdict()
pub live is_your_turn = blower.flight is none and @round.is_your_turn()
pub live is_basement_thinking = blower.flight is none and @verdict is none and not @is_your_turn
pub live last_stop = last_stop_in(@latest)

// Calls and take-backs are kept in the save alone, so no tab has a count that could fall behind.
live spent = spent_in(@diary.value, @night)
pub live calls_left = @spent.calls.left(@night)
pub live can_ring = @is_your_turn and @spent.calls.can_ring(@night)
pub live has_rung = @is_your_turn and @spent.calls.has_rung(@night)
pub live can_take_back = @is_your_turn and @spent.take_backs.can_take_back(@night)

// A winning sandwich goes no further than its desk.
fn last_stop_in(tonight: Night) -> Point {
  match tonight.round.verdict() {
    some(:served(:you)) => your_desk
    some(:served(:basement)) => basement_desk
    else => resting_place
  }
}

pub fn play(move: Move) {
  claim before launch(_, launched) { launched == move }
  claim launch.calls.size == 1

  blower.start(launch(edit @latest, move) else return)
  save()
}

// Makes the move, and returns its flight. It's none if the move is refused.
fn launch(edit tonight: Night, move: Move) -> Flight? {
  // The lap that flies is the move's preview.
  spec start = old tonight.round.position
  claim if result is some(it) {
    start.after(move) == tonight.round.position
      and (it.before, it.move, it.lap) == (old tonight, move, start.preview(move))
  } else {
    identical(tonight, old tonight)
  }

  // The night changes by that one move, which is refused only if the rules refuse it.
  claim if (old tonight).round.after(move) is some(next) {
    result is not none and tonight == Night { ..old tonight, round: next }
  } else {
    result is none
  }

  before = copy tonight
  lap = try tonight.round.play(move)
  trail = trails(tonight.round.position.board, before.round.position.sandwich, lap)[0]
  Flight { before, move, lap, duration: trail.arrival_at(last_stop_in(tonight)) }
}

pub fn ring() {
  // Another tab may have moved or rung since this one last heard.
  @diary.read_again()
  if not @can_ring { return }

  var total = copy @spent
  total.calls.ring(@latest)
  @diary.set(Diary.of_night(@latest, total))
}

// Returns the move that was taken back, if one was.
pub fn take_back() -> Move? {
  // Another tab may have moved, or taken one back, since this one last heard.
  @diary.read_again()
  if not @can_take_back { return none }

  var total = copy @spent
  move = try total.take_backs.take_back(edit @latest)
  total.calls.undo_after(@latest)
  @diary.set(Diary.of_night(@latest, total))
  move
}

pub fn accept_invitation() {
  @is_first_visit = false
  save()
}

pub fn start_next_round() {
  @latest.start_next_round()
  save()
}

pub fn start_new_night() {
  @latest = fresh_night()
  blower.land()
  save()
}

fn fresh_night() -> Night { Night(u32(Random.below(1 << 32))) }

fn save() {
  // A call that this tab hasn't heard of is only in storage, and one that couldn't be saved is only
  // here. Asking the slot to look would also catch up, in the middle of a move.
  stored = json.try_decode<Diary>(Storage.get(:local, "night") else "")
  (here, there) = (spent_in(@diary.value, @latest), spent_in(stored, @latest))

  // Saving over a take-back that this tab has missed would bring that move back.
  if there.take_backs.rounds.size > here.take_backs.rounds.size {
    @is_behind = true
    return
  }

  calls = if there.calls.made.size > here.calls.made.size { there.calls } else { here.calls }
  @diary.set(Diary.of_night(@latest, Spent { ..here, calls }))
}

// A tab that fell behind would save an old night over the one that another tab is playing.
fn catch_up() {
  saved = @diary.value else return

  // This tab is about to play the same reply, so it needn't cut your lap short or miss that one.
  if saved.is_only_the_reply_to(@latest) { return }
  @latest = saved.replay() else return
  @is_first_visit = false
  blower.land()
}

// A save that finds this tab behind leaves it to catch up here, once the move is over.
task look_again {
  run while @is_behind

  @diary.read_again()
  @is_behind = false
}

task answer {
  run while @is_basement_thinking

  await sleep(1500ms)
  make_reply()
}

fn make_reply() {
  // It never takes your turn, or moves while a lap is flying.
  claim before play(_) { blower.flight is none and @round.position.laps % 2 == 1 }

  // Nothing goes into its move but this round as it stands, and `reply` can't peek at that.
  claim before play(move) { move == reply(@round, manner_in(@night.round_number())) }
  claim play.calls.size == 1

  if not @is_basement_thinking { panic("`answer` stops when the basement stops thinking") }
  play(reply(@round, @manner))
}
