// The sandwich, and the things that can be done to a stack of its layers.

pub type Filling = tomato | cheese | pickle | toast

// A stack is listed from the bottom up.
pub type Stack = List<Filling>

// Every order that anyone could hold, grouped by what's on top.
pub const menu: List<Stack> = stackings(Filling.all)

fn stackings(fillings: [Filling]) -> List<Stack> {
  if fillings.is_empty() { return [[]] }
  fillings.flat_map(top => {
    stackings(fillings.filter(other => other != top)).map(below => below + [top])
  })
}

// Whether each filling is there exactly once.
pub fn is_whole(stack: [Filling]) -> Bool {
  stack.size == 4
    and stack.has(:tomato)
    and stack.has(:cheese)
    and stack.has(:pickle)
    and stack.has(:toast)
}

pub proof fn is_on_the_menu(stack: Stack) { claim menu.has(stack) == is_whole(stack) }

// How many layers are just where the order wants them.
pub fn layers_in_place(stack: [Filling], order: [Filling]) -> Int {
  claim result == range_list(0, stack.size).count(level => order.get(level) == stack.get(level))

  var count = 0
  for level, filling in stack {
    if order.get(level) == filling { count += 1 }
  }

  count
}

// A sandwich earns a crumb for each layer that's in place, unless it has been round before.
pub fn crumbs_for(made: Stack, order: [Filling], seen: [Stack]) -> Int {
  if seen.has(made) { 0 } else { layers_in_place(made, order) }
}

pub fn with_top_two_swapped(stack: [Filling]) -> Stack {
  claim is_permutation(result, stack)

  var swapped: Stack = stack
  if stack.size >= 2 { swapped.swap(stack.size - 2, stack.size - 1) }
  swapped
}

// People read a sandwich from the top down, as in "pickle on cheese on toast".
pub fn describe(stack: [Filling]) -> Text {
  stack.reversed().map(filling => filling.name).join(" on ")
}
