// What a race calls its travelers. Two people may choose one name, so a name that could be taken
// for another's, or for the reader, is followed by its cloak's color.
import unicode
import ../share/name_rules { can_be_seen }
import ../share/rulebook { Cloak }
import ./account
import ./bot
import ./game { Game, Seat }
import ./state { State }

// By seat. They're the same for every reader, and don't depend on the order of the seats.
pub fn traveler_names(db: State, game: Game) -> List<Text> {
  told_apart(game, game.seats.map(seat => plain_name(db, seat)))
}

pub fn name_in(db: State, game: Game, user_id: Str) -> Text {
  name_among(db, game, traveler_names(db, game), user_id)
}

// The same, for a caller that has the travelers' names already.
pub fn name_among(db: State, game: Game, names: [Text], user_id: Str) -> Text {
  if game.seat_of(user_id) is some(seat) { return names[seat] }
  leaver_name(account.name_of(db, user_id), game, names)
}

// Someone who spoke and then left has no cloak to be told apart by.
fn leaver_name(take name: Text, game: Game, names: [Text]) -> Text {
  readings = names.map(reading_of)
  while is_mistakable(reading_of(name), none, game, readings) { name.add(" (left)") }
  name
}

fn plain_name(db: State, seat: Seat) -> Text {
  if seat.user_id is some(id) { account.name_of(db, id) } else { bot.name(seat.cloak) }
}

// A name that gains its color may then read like a third, so this goes on until none changes.
fn told_apart(game: Game, plain: [Text]) -> List<Text> {
  require plain.size == game.seats.size
  claim result.size == plain.size
  claim if every name in plain { can_be_seen(name) } {
    every name in result { can_be_seen(name) }
  }

  claim if game.has_distinct_cloaks() {
    every i, one in result {
      every j, other in result { i == j or one != other }
    }
  }

  var names: List<Text> = plain
  loop {
    readings = names.map(reading_of)
    next = List.filled_by(names.size, seat => {
      if not is_mistakable(readings[seat], seat, game, readings) { return names[seat] }
      with_color(plain[seat], game.seats[seat].cloak)
    })

    if next == names { return names }
    names = next
  }
}

fn with_color(name: Str, cloak: Cloak) -> Text { "{name} ({cloak.name})" }

// A list on the page adds a note to some names, and any person may be its reader. So a name could
// also pass for another with its note.
fn is_mistakable(reading: Str, own_seat: Int?, game: Game, readings: [Text]) -> Bool {
  for seat, other in readings {
    if seat == own_seat { continue }
    note = name_rules.note_in_list(game.is_bot(seat))
    if reading == other or reading.strip_suffix(note) == other { return true }
  }

  reading == "you"
}

// Leaves out case, extra spaces and characters that can't be seen.
fn reading_of(name: Str) -> Text {
  var visible = ""
  for char in name.chars {
    if name_rules.is_invisible(char) { continue }
    visible.push_char(if name_rules.is_space(char) { ' ' } else { char })
  }

  unicode.name_key(unicode.words(visible).join(" "))
}
