// What a race's players say to each other. None of it has to be true.
import server/backend { Tx, User }
import ../share/rulebook { Cloak }
import ./access
import ./game { Game }
import ./naming
import ./state { Remark, State, max_remarks }

pub type RemarkText = state.RemarkText

// `cloak` is none if the speaker has left.
pub data Said { key id: Text, speaker: Text, cloak: Cloak?, text: Text }

// Gives the oldest first.
export query heard(user: User, db: State, code: Text) -> List<Said> {
  claim succeeds == db.has_player(code, user.id)

  (game, _) = access.joined_game(db, user.id, code)
  said_in(db, code, game)
}

// This doesn't read the table of races, which src/privacy.stet relies on.
fn said_in(db: State, code: Str, game: Game) -> List<Said> {
  names = naming.traveler_names(db, game)
  db.remarks.all().under(code).map(row => {
    Remark { speaker_id, text } = row.value()
    Said {
      id: row.key().1,
      speaker: naming.name_among(db, game, names, speaker_id),
      cloak: game.seat_of(speaker_id).map(seat => game.seats[seat].cloak),
      text,
    }
  })
}

export mutation say(edit db: State, edit tx: Tx, code: Text, text: RemarkText) {
  _ = access.joined_game(db, tx.user_id, code)
  db.remarks.insert((code, tx.new_id()), Remark { speaker_id: tx.user_id, text })
  if db.remarks.count_under(code) > max_remarks {
    oldest = db.remarks.keys_in(:under(code))[0]
    db.remarks.remove(oldest)
  }
}
