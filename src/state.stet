// What the server saves, and the rules that it follows. Rows are held in memory, and each change is
// synced to a log on disk before the reply is sent.
import unicode
import server/members
import server/private_rows { Private }
import server/saved_state
import server/store
import ../share/guarantee { Guarantee }
import ./roles
import ./roles { Role }

// A form shows the message that follows each `where`.
pub type Name = Text
  where not it.is_blank() and it.char_count() <= 100, "Enter a name of up to 100 characters."

pub type BatchCode = Text
  where not it.is_blank() and it.char_count() <= 30, "Enter a code of up to 30 characters."

// Seed of one variety that was sprouted together.
pub data Batch { code: BatchCode, variety: Name, guarantee: Guarantee }

pub data BatchIndexes { code: store.Index<Text> }

pub BatchIndexes is store.Indexes<Text, Batch> {
  fn add_keys(edit self, _id: Text, batch: Batch) { @code.add_unique(unicode.name_key(batch.code)) }
}

pub type Region = Text where it.char_count() <= 100, "Enter a region of up to 100 characters."

pub data Nursery { name: Name, region: Region }

pub data NurseryIndexes { name: store.Index<Text> }

pub NurseryIndexes is store.Indexes<Text, Private<Nursery>> {
  fn add_keys(edit self, _id: Text, stored: Private<Nursery>) {
    @name.add_unique(unicode.name_key(stored.read_for_index(@name).name))
  }
}

// Each private row's owner is the id of its nursery. Only access.stet can look inside one.
pub type State {
  // By user id. Show these to others, and not email addresses.
  pub names: store.Table<Text, Name> = store.Table(),
  pub buyers: store.Table<Text, Text> = store.Table(),  // Each buyer's nursery, by user id.
  pub batches: store.Table<Text, Batch, store.InMemory, BatchIndexes> = store.Table(),
  pub nurseries: store.Table<Text, Private<Nursery>, store.InMemory, NurseryIndexes> =
    store.Table(),
}

pub State is store.Tables

pub const database = saved_state.Database<State>.new()

// Users sign in with an email address that they've shown is theirs. Their session is in a cookie.
pub const store_options: saved_state.Options = saved_state.Options {
  members: members.Options {
    token_transport: :cookie,
    names: :confirmed_emails,
    top_role: Role.manager.rank(),  // so that a manager who leaves can be removed by another
  },
}

pub State is saved_state.Stored {
  keeps_members = true
  keeps_jobs = true
  staff_role = Role.clerk.rank()

  // This runs after every change, whichever mutation or job made it. If a rule is broken, nothing
  // is saved. A rule that has a `proved require` is also proved of every mutation.
  fn rules(before: State, after: State, edit tx: saved_state.Tx) {
    State { names, buyers, batches, nurseries } = after
    is_staff = roles.is_staff(tx.role)

    only_own_name = names.all_changes(before.names, (user_id, _, _) => user_id == tx.user_id)
    tx.guard_rule("only staff can set someone else's name", only_own_name or is_staff)

    same_records = buyers.all_changes(before.buyers, (_, _, _) => false)
      and batches.all_changes(before.batches, (_, _, _) => false)
      and nurseries.all_changes(before.nurseries, (_, _, _) => false)
    staff_keep_records =
      tx.keeps_rule("only staff keep the garden's records", is_staff or same_records)
    proved require staff_keep_records
  }
}
