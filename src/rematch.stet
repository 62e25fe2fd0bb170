// Racing again with the same party.
import calls
import server/backend { After, Tx, User }
import ../share/rulebook { Terms }
import ./access
import ./game { Game }
import ./lobby
import ./state { State }

// The race that a finished one's players are gathering for, and its code.
pub fn waiting(db: State, finished: Game) -> (Text, Game)? {
  code = try finished.rematch_code
  next = try db.games.get(code)
  if next.stage is :gathering { (code, next) } else { none }
}

// Joins the rematch, or opens one on these terms if nobody has. Returns its code.
export mutation enter(_user: User, code: Text, terms: Terms) -> After<Entry, Text> {
  After(Entry { old_code: code, new_code: lobby.new_code(), terms })
}

data Entry { old_code: Text, new_code: Text, terms: Terms }

Entry is backend.Change {
  fn save(self, _user: User, edit db: State, edit tx: Tx) -> Text {
    var finished = access.joined_game(db, tx.user_id, @old_code).0
    if finished.stage is not :finished(_, _) { fail calls.invalid("This race isn't over yet.") }
    if waiting(db, finished) is some((code, _)) {
      lobby.join(edit db, edit tx, code)
      return code
    }

    bots = finished.seats.count(seat => seat.user_id is none)
    lobby.add_game(edit db, edit tx, @new_code, @terms, bots)
    finished.rematch_code = @new_code
    db.games.put(@old_code, finished)
    @new_code
  }
}
