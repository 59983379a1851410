// What the server saves, and the rules that it follows. Rows are held in memory, and each change is
// synced to a log on disk before the reply is sent.
import server/members
import server/saved_state
import server/store
import ../share/varieties { Variety }
import ./roles { Role }

// A form shows the message that follows each `where`.
pub type UserName = Text
  where not it.is_blank() and it.char_count() <= 100, "Enter a name of up to 100 characters."

pub type PondName = Text
  where not it.is_blank() and it.char_count() <= 40, "Enter a name of up to 40 characters."

pub type Note = Text where it.char_count() <= 300, "Keep this to 300 characters."

// The pond with the lowest rank needs the most protection.
pub data Pond { name: PondName, variety: Variety, about: Note, is_on_tour: Bool, rank: Int }

pub type State {
  // By user id. These are shown to others, and email addresses aren't.
  pub names: store.Table<Text, UserName> = store.Table(),
  pub ponds: store.Table<Text, Pond> = store.Table(),  // by id
}

pub State is store.Tables

pub const database = saved_state.Database<State>.new()

// Users sign in with an email address that they've shown is theirs. Their session is in a cookie.
pub const store_options: saved_state.Options = saved_state.Options {
  members: members.Options {
    token_transport: :cookie,
    names: :confirmed_emails,
    top_role: Role.keeper.rank(),  // so that a keeper who leaves can be removed by another
  },
}

pub State is saved_state.Stored {
  keeps_members = true
  keeps_jobs = true
  staff_role = Role.hand.rank()  // The lowest rank for an export that takes `Staff`.

  // This runs after every change. If a rule is broken, nothing is saved. Those that are followed by
  // `proved require` are also proved for every mutation.
  fn rules(before: State, after: State, edit tx: saved_state.Tx) {
    State { names, ponds } = after
    is_staff = tx.role >= Role.hand.rank()
    is_keeper = tx.role >= Role.keeper.rank()

    only_own_name = names.all_changes(before.names, (id, _, _) => id == tx.user_id or is_staff)
    tx.guard_rule("only staff can set someone else's name", only_own_name)

    keeper_has_ponds = ponds.all_changes(before.ponds, (_, _, _) => is_keeper)
    kept_ponds = tx.keeps_rule("only the keeper adds, edits or ranks a pond", keeper_has_ponds)
    proved require kept_ponds
  }
}

// The ponds' ids, from the most protected to the least.
pub fn State.ranking(self) -> List<Text> { @ponds.all().keys().sorted_by(id => @pond(id).rank) }

// For an id that's saved in another row. No pond is ever removed.
pub fn State.pond(self, id: Str) -> Pond { @ponds.get(id) else panic("a saved id has no pond") }
