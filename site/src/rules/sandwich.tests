test "the menu has each of the 24 whole sandwiches once" {
  expect menu.size == 24 and Set.of(menu).size == 24
  expect menu.all(order => is_whole(order))
}

expect not is_whole([:tomato, :cheese, :pickle])
expect not is_whole([:tomato, :cheese, :pickle, :pickle])
expect not is_whole([:tomato, :cheese, :pickle, :toast, :toast])

expect layers_in_place([:toast, :cheese, :tomato, :pickle], [:toast, :tomato, :cheese, :pickle])
  == 2

expect layers_in_place([:toast, :cheese, :tomato, :pickle], [:pickle, :toast, :cheese, :tomato])
  == 0

expect with_top_two_swapped([:toast, :cheese, :pickle]) == [:toast, :pickle, :cheese]
expect with_top_two_swapped([:toast]) == [:toast]

expect describe([:toast, :cheese, :pickle]) == "pickle on cheese on toast"
