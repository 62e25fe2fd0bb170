import ../../src/sight { Happening, Piece }

// The reader is Ann, on space 2. Bo is on 6, and Cy is home.
fn told(happening: Happening, chest: Int = 5) -> Text {
  names: [Str] = ["Ann", "Bo", "Cy"]
  pieces = [2, 6, 7].map(space => Piece { space, coins: none })
  phrases = describe(Frame { round: 1, happening, chest, pieces }, 0, 7)
  phrases
    .map(phrase => match phrase {
      :words(words) => words
      :name(seat) => Text(names[seat])
    })
    .join("")
}

test "a move is told from the reader's side" {
  expect told(:walked(0)) == "You walked to space 2."
  expect told(:walked(2)) == "Cy got home."
  expect told(:planted(1, 0)) == "Bo crept to space 6 and planted a coin on you."
  expect told(:planted(2, none)) == "Cy crept home and planted a coin on someone."
}

test "the chest's move is told with what it gives away" {
  expect told(:bounded(8, [0])) == "The chest turned back to space 5! It's after you."
  expect told(:bounded(-3, [0, 1]), 0) == "The chest bounded to the gate. It's after you or Bo."
  expect told(:bit(1, none)) == "The chest caught Bo and emptied their pack!"
  expect told(:bit(0, 1)) == "The chest caught you and ate 1 coin!"
  expect told(:bit(0, 0)) == "The chest caught you, but found nothing to eat."
}

test "a traveler's distance is given from home and from the chest" {
  expect whereabouts(2, 5, 7) == "5 to go · chest 3 ahead"
  expect whereabouts(5, 5, 7) == "2 to go · beside the chest"
  expect whereabouts(7, 5, 7) == "Safe at home"
}

test "a list has commas, and a conjunction before its last name" {
  expect listed(["Ann"], "and") == "Ann" and listed(["Ann", "Bo", "Cy"], "and") == "Ann, Bo and Cy"
}
