import ./action { Action }
import ./replay { present_after }

expect first_wishes.all(wish => wish.asked < wish.due and not wish.is_met_in(present_after(1, [])))
expect Set.of(first_wishes.map(wish => wish.asker)).size == first_wishes.size

test "every wish can be granted without undoing an earlier one" {
  var actions = List<Action>()
  for i, answer in first_answers {
    wish = answer.wish
    for action in answer.actions {
      expect not wish.is_met_in(present_after(1, actions))
      actions.push(action)
      present = present_after(1, actions)
      expect first_wishes[..i].all(earlier => earlier.is_met_in(present))
    }

    expect wish.is_met_in(present_after(1, actions))
  }
}
