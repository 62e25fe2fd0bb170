// Puts what has happened into words, for the person who is reading them.
import ../../share/name_rules
import ../../share/rulebook { Terms }
import ../../src/games { Companion }
import ../../src/sight { Frame }

// People choose their own names, so the story keeps those apart from its own words. Otherwise
// someone who was called "you" could forge a clue.
pub type Phrase = words(Text) | name(seat: Int)

// `reader` is the seat of the person who is reading.
pub fn describe(frame: Frame, reader: Int, home: Int) -> List<Phrase> {
  match frame.happening {
    :set_off => [:words("You all set off. Back in the dungeon, something creaks open.")]
    :walked(seat) => {
      space = frame.pieces[seat].space
      deed: Text = if space == home { "got home" } else { "walked to space {space}" }
      [subject(seat, reader), :words(" {deed}.")]
    }
    :planted(seat, receiver) => {
      space = frame.pieces[seat].space
      place: Text = if space == home { "home" } else { "to space {space}" }
      whom = receiver.map(it => object(it, reader)) else :words("someone")
      [subject(seat, reader), :words(" crept {place} and planted a coin on "), whom, :words(".")]
    }
    :bounded(from, suspects) => {
      [Phrase.words("{bound(from, frame.chest)} ")] + clue(frame, suspects, reader, home)
    }
    :bit(seat, eaten) => [:words("The chest caught "), object(seat, reader), :words(meal(eaten))]
  }
}

fn meal(eaten: Int?) -> Text {
  match eaten {
    none => " and emptied their pack!"
    some(0) => ", but found nothing to eat."
    some(count) => " and ate {coins(count)}!"
  }
}

fn bound(from: Int, to: Int) -> Text {
  if to < from { return "The chest turned back to space {to}!" }
  if to < 0 { return "The chest bounded through the dungeon." }
  if to == 0 { "The chest bounded to the gate." } else { "The chest bounded to space {to}." }
}

fn clue(frame: Frame, suspects: [Int], reader: Int, home: Int) -> List<Phrase> {
  on_the_road = frame.pieces.count(piece => piece.space < home)
  if suspects.size > 2 and suspects.size == on_the_road {
    return [:words("It could be after any of you.")]
  }

  var phrases: List<Phrase> = [:words("It's after ")]
  for i, seat in suspects {
    phrases.extend([:words(separator(i, suspects.size, "or")), object(seat, reader)])
  }

  phrases + [:words(".")]
}

fn subject(seat: Int, reader: Int) -> Phrase {
  if seat == reader { :words("You") } else { :name(seat) }
}

fn object(seat: Int, reader: Int) -> Phrase {
  if seat == reader { :words("you") } else { :name(seat) }
}

pub fn kind(terms: Terms) -> Str {
  if terms.is_expedition() { "expedition" } else { "race" }
}

pub fn title(host: Str, terms: Terms) -> Text { "{host}'s {kind(terms)}" }

// How someone is named in a list.
pub fn label(companion: Companion) -> Text {
  Companion { name, is_me, is_bot, .. } = companion
  if is_me or is_bot { "{name}{name_rules.note_in_list(is_bot)}" } else { name }
}

// This goes with any mention of a step to spare, which would otherwise make a plant sound free.
pub const lost_space_warning =
  "But planting leaves you a space behind where walking would, which may help the chest catch you."

pub fn coins(count: Int) -> Text { count.with_noun("coin", "coins") }

// Gives "Ann", "Ann or Bo", or "Ann, Bo or Cy".
pub fn listed(names: [Text], conjunction: Str) -> Text {
  List.filled_by(names.size, i => separator(i, names.size, conjunction) + names[i]).join("")
}

// What goes before the item at this position in a list.
fn separator(position: Int, size: Int, conjunction: Str) -> Text {
  if position == 0 { "" } else if position == size - 1 { " {conjunction} " } else { ", " }
}

pub fn whereabouts(space: Int, chest: Int, home: Int) -> Text {
  if space == home { return "Safe at home" }
  danger: Text = if chest < space {
    "chest {space - chest} behind"
  } else if chest > space {
    "chest {chest - space} ahead"
  } else {
    "beside the chest"
  }

  "{home - space} to go · {danger}"
}
