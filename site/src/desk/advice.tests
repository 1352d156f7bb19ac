import random
import ../basement/opponent { manner_in }
import ../helpers { exchange }
import ../rules/grid { offices }
import ../rules/helpers as rules { move }
import ../rules/night { Night }
import ../rules/position { Player }
import ../rules/sandwich { describe }
import ../rules/tiles { Kind }
import ./drafts { Tool, draft_for }

fn summary(entry: Entry) -> Text { "{describe(entry.made)}, {entry.crumbs} at {entry.risk()}" }

fn rooms(entry: Entry) -> List<Int> { entry.tips.map(tip => tip.move.room.number()) }

test "on the first lap there are ten sandwiches to make, and none is risky" {
  entries = advise(Night(1).round, manner_in(1))
  expect entries.size == 10 and entries.all(entry => "{entry.risk()}" == "0%")
  expect [0, 1, 9].map(place => summary(entries[place])) == [
    "toast on pickle on tomato on cheese, 2 at 0%",
    "tomato on cheese on pickle on toast, 1 at 0%",
    "cheese on pickle on toast on tomato, 0 at 0%",
  ]
  expect rooms(entries[0]) == [301, 302, 401, 403]
}

test "your order comes first, and equal crumbs go by risk" {
  var night = Night(1)
  exchange(edit night, move(103, :hairpin(:level)))
  entries = advise(night.round, manner_in(1))
  expect entries.size == 15 and entries[0].tips.size == 15
  expect entries[..4].map(summary) == [
    "toast on tomato on pickle on cheese, 4 at 0%",
    "toast on pickle on tomato on cheese, 2 at 0%",
    "tomato on toast on pickle on cheese, 2 at 2%",
    "toast on tomato on cheese on pickle, 2 at 17%",
  ]
}

// What you'd find by trying a tool in a room, and reading the ticket and your notes.
data Trial { tool: Int, room: Int, made: Stack, risk: Text }

const tray: List<Tool> = Kind.all.map(kind => Tool.lay(kind)) + [Tool.wrench]

// Tries each tool in each room, and turns it every way.
fn try_everything(round: Round, manner: Manner) -> Map<Move, Trial> {
  var trials = Map<Move, Trial>()
  hunch = suspect(round, manner)
  for room in offices {
    // The wrench goes first, since a rotation counts as its move.
    for place, tool in reverse tray {
      for turns in 0..4 {
        :tried(tried, lap) = draft_for(round.position, tool, room, turns) else continue
        made = lap.delivery() else continue
        if trials.has(tried) { continue }
        exposed = dangers(round, tried, manner)
        risk = "{hunch.figure_that(order => exposed.has(order))}"
        trials[tried] = Trial { tool: place, room: room.number(), made, risk }
      }
    }
  }

  trials
}

fn rank(risk: Str) -> Int {
  shown: List<Text> = ["0%", "<1%"] + List.filled_by(99, n => "{n + 1}%") + [">99%", "100%"]
  shown.find(risk) else panic("not a risk")
}

// Each room's safest way to make this sandwich.
fn tour(trials: [Trial], made: Stack) -> List<Trial> {
  offices
    .filter_map(room => {
      here = trials.filter(it => it.made == made and it.room == room.number())
      here.min_by(it => (rank(it.risk), it.tool))
    })
    .sorted_by(it => (rank(it.risk), it.room))
}

fn expect_the_list_to_match_trying_everything(round: Round, manner: Manner) {
  trials = try_everything(round, manner)
  found = trials.values()
  crumbs = Map.of(menu, made => {
    in_place = [0, 1, 2, 3].count(level => made[level] == round.your_order[level])
    (made, if round.position.seen.has(made) { 0 } else { in_place })
  })

  expected = menu.filter(made => found.any(it => it.made == made)).sorted_by(made => {
    from_the_top = describe(made).split_text(" on ").list().map(name => {
      ["tomato", "cheese", "pickle", "toast"].find(name) else panic("not a filling")
    })

    (made != round.your_order, -crumbs[made], rank(tour(found, made)[0].risk), from_the_top)
  })

  entries = advise(round, manner)
  expect entries.map(entry => entry.made) == expected
  for entry in entries {
    expect entry.crumbs == crumbs[entry.made]
    expect entry.tips.map(tip => trials[tip.move]) == tour(found, entry.made)
    expect entry.tips.all(tip => "{tip.risk}" == trials[tip.move].risk)
  }
}

test "on any turn, the list is what you'd find by trying every tool in every room" {
  set_time_limit(180s)
  (seed, your_moves) = (each(0..5), each(0..6))
  winners = [Player.you, :basement, :you, :basement]
  var night = Night.after_rounds(u32(seed), winners[..seed]) else panic("nobody has three")

  // You take back any move that ends the round.
  var rng = random.new(seed)
  for _ in 0..200 {
    if night.round.position.laps == 2 * your_moves { break }
    var next = night
    exchange(edit next, (rng.choice(night.round.position.choices()) else panic("no move")).move)
    if next.round.verdict() is none { night = next }
  }

  expect night.round.position.laps == 2 * your_moves
  expect_the_list_to_match_trying_everything(night.round, manner_in(night.round_number()))
}
