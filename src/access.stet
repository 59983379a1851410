// Who may do what. Exports ask here, and don't test the user themselves, except that one which
// takes `Staff` is closed to dealers.
import calls
import server/backend { Staff }
import server/private_rows
import ./roles
import ./roles { Role }
import ./state { Note, Quarantine }

pub table Action | refusal: Str {
  keep_ponds     | "Only the keeper can add, edit or rank ponds."
  quarantine     | "Only the keeper can set or lift a quarantine."
  give_roles     | "Only the keeper can give someone a role."
}

table may(role: Role, action: Action) -> Bool {
  :keeper | _ => true
  _       | _ => false
}

// The page asks this too, so it offers only what the server would allow.
pub fn allowed(rank: Int) -> List<Action> {
  Action.all.filter(action => may(roles.with_rank(rank), action))
}

pub fn permit(rank: Int, action: Action) {
  if not may(roles.with_rank(rank), action) { fail calls.forbidden(action.refusal) }
}

// The owner of what's private to the staff.
pub const farm = "farm"

pub fn reason(_: Staff, quarantine: Quarantine) -> Note {
  quarantine.reason.read(private_rows.read_as(farm)) else panic("the farm owns every reason")
}
