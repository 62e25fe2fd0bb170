// Joining, signing in, and a user's own account.
import calls
import server/backend { Password, Session, User }
import ../share/joining { anyone_may_join }
import ../share/letters { can_be_seen }
import ./account_mail
import ./roles { Role }
import ./state { database, State }

// The saved type is wider, since earlier versions accepted some names with nothing to see.
pub type UserName = state.UserName
  where letters.initial_of(it) is not none, "Enter a name of up to 24 characters."

pub fn name_of(db: State, user_id: Str) -> Text {
  claim can_be_seen(result)

  typed = db.names.get(user_id) else ""
  var name = ""
  for char in typed.chars {
    if not is_direction_control(char) { name.push_char(char) }
  }

  if letters.initial_of(name) is none { "Traveler" } else { name }
}

// In a name, one of these could turn the rest of a sentence backward.
fn is_direction_control(char: Char) -> Bool {
  char is '\u{202a}'..='\u{202e}' | '\u{2066}'..='\u{2069}'
}

export query my_name(user: User, db: State) -> Text { name_of(db, user.id) }

export query is_staff(user: User) -> Bool { user.role >= Role.staff.rank() }
export query is_admin(user: User) -> Bool { user.role >= Role.admin.rank() }

// The page calls this twice: the first call mails a code, and the second brings it. Without that, a
// stranger could take someone's address, and be given their records by staff who go by it. The
// function that's passed last runs in the transaction that adds the user. It can refuse them or
// save rows.
export mutation join(
  edit session: Session,
  name: UserName,
  email: Text,
  password: Password,
  code: Text?,
) by anyone {
  safe to repeat

  if not anyone_may_join { fail calls.forbidden("You need an invitation to join.") }
  account_mail.check_can_send()
  backend.sign_up_with_code(edit session, email, password, code, database, (draft, user) => {
    draft.state.names.insert(user.id, name)
  })
}

export mutation sign_in(edit session: Session, email: Text, password: Password) by anyone {
  safe to repeat

  backend.sign_in(edit session, email, password, database)
}

export mutation change_password(
  edit session: Session,
  user: User,
  old_password: Password,
  new_password: Password,
) {
  backend.change_password(edit session, user, old_password, new_password, database, (_, _) => {})
}
