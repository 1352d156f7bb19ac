// This tab's night, kept in step with the save that every tab shares.
//
// This is the whole rule for which tab's night stands.
// - When a tab hears of another's save, the saved night stands, unless it can't be played or it
//   only adds the reply that this tab is about to play. That's `follow`.
// - When a tab's night moves on, that night stands, even over moves that the tab hasn't heard of.
//   But nothing that was spent is handed back. The longer list of calls is kept, and a tab that has
//   missed a take-back saves nothing, and catches up. That's `reconcile`.
// - Before a tab spends a call or a take-back, it catches up, and then its night stands.
import storage
import ./blower
import ./rules/diary { Diary, Spent, spent_in }
import ./rules/night { Night }

const key = "night"

// The save as this tab knows it. While a write has failed, it holds that, and hears no other tab.
live known = storage.slot<Diary?>(key, none, on.outside_change: follow())

// The save as it really is. This is never written, and looking at it doesn't make the tab follow.
live stored = storage.slot<Diary?>(key, none)

pub var night = @known.value?.replay() else fresh_night()
pub var is_first_visit = @known.value is none
var has_moved_on = false

// This is kept in the save alone, so no tab has a count that could fall behind.
pub live spent = spent_in(@known.value, @night)

pub fn fresh_night() -> Night { Night(u32(Random.below(1 << 32))) }

// Takes up a night that has moved on, or a new one. It's saved before the page is next drawn.
pub fn keep(next: Night) {
  @night = next
  @has_moved_on = true
}

pub fn end_first_visit() {
  @is_first_visit = false
  keep(@night)
}

// This is a task so that a move is over before another tab's night can replace it.
task reconcile {
  run while @has_moved_on

  @has_moved_on = false
  @stored.read_again()
  (ours, theirs) = (copy @spent, spent_in(@stored.value, @night))
  if theirs.take_backs.rounds.size > ours.take_backs.rounds.size {
    catch_up()
  } else {
    calls = if theirs.calls.made.size > ours.calls.made.size { theirs.calls } else { ours.calls }
    overwrite(@night, Spent { ..ours, calls })
  }
}

// Saves over whatever is there, so catch up before working out what to save.
pub fn overwrite(next: Night, total: Spent) {
  @night = next
  @known.set(Diary.of_night(next, total))
}

// Follows any save that this tab hasn't heard of yet.
pub fn catch_up() { @known.read_again() }

fn follow() {
  saved = @known.value else return

  // Following that would cut your lap short, or miss the reply's.
  if saved.is_only_the_reply_to(@night) { return }
  @night = saved.replay() else return
  @is_first_visit = false
  blower.land()
}
