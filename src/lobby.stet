// Everything that happens before a race starts.
import calls
import server/backend { After, Tx, User }
import ../share/codes
import ../share/rulebook { Terms }
import ./game { Game, Seat }
import ./state { State }

const max_unfinished_races = 20

// Returns the new race's code.
export mutation open(_user: User, terms: Terms) -> After<Opening, Text> {
  After(Opening { code: new_code(), terms })
}

data Opening { code: Text, terms: Terms }

Opening is backend.Change {
  fn save(self, _user: User, edit db: State, edit tx: Tx) -> Text {
    if db.games.count_by(it => it.unfinished_host, tx.user_id) >= max_unfinished_races {
      fail calls.invalid("You're hosting too many races. Finish one, or call one off.")
    }

    host = Seat { user_id: tx.user_id, cloak: :red }
    game = Game { host_id: tx.user_id, terms: @terms, seats: [host], opened_at: tx.now }
    db.games.insert(@code, game)
    @code
  }
}

fn new_code() -> Text {
  var code = ""
  for _ in 0..codes.code_length {
    code.push_char(Char(codes.alphabet[Random.below(codes.alphabet.size)]))
  }

  code
}
