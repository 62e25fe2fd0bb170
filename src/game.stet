// What everyone in a race may know about it: who is going, and on what terms.
import ../share/rulebook { Cloak, Terms }

pub data Seat { user_id: Text, cloak: Cloak }

pub data Game { host_id: Text, terms: Terms, seats: List<Seat>, opened_at: Moment }
