// Puts what has happened into words, for the person who is reading them.
import ../../src/games { Companion }
import ../../src/sight { Frame }

pub fn describe(frame: Frame, party: [Companion], home: Int) -> Text {
  match frame.happening {
    :set_off => "You all set off. Back in the dungeon, something creaks open."
    :walked(seat) if frame.pieces[seat].space == home => "{subject(party[seat])} got home."
    :walked(seat) => "{subject(party[seat])} walked to space {frame.pieces[seat].space}."
    :planted(seat, receiver) => {
      space = frame.pieces[seat].space
      place: Text = if space == home { "home" } else { "to space {space}" }
      whom = receiver.map(it => object(party[it])) else "someone"
      "{subject(party[seat])} crept {place} and planted a coin on {whom}."
    }
    :bounded(from, suspects) => "{bound(from, frame.chest)} {clue(frame, suspects, party, home)}"
    :bit(seat, none) => "The chest caught {object(party[seat])} and emptied their pack!"
    :bit(seat, some(0)) => "The chest caught {object(party[seat])}, but found nothing to eat."
    :bit(seat, some(eaten)) => "The chest caught {object(party[seat])} and ate {coins(eaten)}!"
  }
}

fn bound(from: Int, to: Int) -> Text {
  if to < from { return "The chest turned back to space {to}!" }
  if to < 0 { return "The chest bounded through the dungeon." }
  if to == 0 { "The chest bounded to the gate." } else { "The chest bounded to space {to}." }
}

fn clue(frame: Frame, suspects: [Int], party: [Companion], home: Int) -> Text {
  on_the_road = frame.pieces.count(piece => piece.space < home)
  if suspects.size > 2 and suspects.size == on_the_road { return "It could be after any of you." }
  "It's after {listed(suspects.map(seat => object(party[seat])), "or")}."
}

pub fn subject(companion: Companion) -> Text {
  if companion.is_me { "You" } else { companion.name }
}

fn object(companion: Companion) -> Text {
  if companion.is_me { "you" } else { companion.name }
}

// How someone is named in a list.
pub fn label(companion: Companion) -> Text {
  note: Str = if companion.is_me { " (you)" } else if companion.is_bot { " (bot)" } else { "" }
  "{companion.name}{note}"
}

pub fn coins(count: Int) -> Text { count.with_noun("coin", "coins") }

// Gives "Ann", "Ann or Bo", or "Ann, Bo or Cy".
pub fn listed(names: [Text], conjunction: Str) -> Text {
  if names.size < 2 { return names.join("") }
  "{names[..names.size - 1].join(", ")} {conjunction} {names[names.size - 1]}"
}

pub fn whereabouts(space: Int, chest: Int, home: Int) -> Text {
  if space == home { return "Safe at home" }
  danger: Text = if chest < space {
    "chest {space - chest} behind"
  } else if chest > space {
    "chest {chest - space} ahead"
  } else {
    "beside the chest"
  }

  "{home - space} to go · {danger}"
}
