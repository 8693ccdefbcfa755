// The choices that the search picks from.
import ./pair { Choice, has_rising_pinions }
import ./train { Train }

// The choices for each pair in turn, of a whole train or of one stage.
pub type Menu = List<List<Choice>>

// Whether each of the train's first few pairs is the one chosen, and each other is on the menu.
pub spec fn follows(train: Train, chosen: [Choice], menu: Menu) -> Bool {
  train.wheels.size == menu.size and train.pinions.size == menu.size and every i, choices in menu {
    if i < chosen.size {
      chosen[i].offers(train.wheels[i], train.pinions[i])
    } else {
      any choice in choices { choice.offers(train.wheels[i], train.pinions[i]) }
    }
  }
}

// Whether these are some of the choices, and their pinions still rise.
pub spec fn is_selection(selected: [Choice], choices: [Choice]) -> Bool {
  selected.size <= choices.size
    and (has_rising_pinions(selected) or not has_rising_pinions(choices))
    and every choice in selected { choices.has(choice) }
}
