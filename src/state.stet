// The stored data, and the rules that every change to it follows. Rows are kept in memory, and each
// change is synced to disk before its response is sent.
import server/saved_state { Tx }
import server/store
import ./access { manager_role }

// A strain's name or a container's label. It has no capitals, so that two containers can't have
// labels that are read aloud alike, and nothing that would need escaping in a URL.
pub type Name = Text where is_name(it), "must be 1 to 64 lower-case letters, digits, - or _"

fn is_name(text: Str) -> Bool {
  1 <= text.size <= 64 and text.bytes.all(byte => byte is 'a'..='z' | '0'..='9' | '-' | '_')
}

// Farms seldom go past ten generations.
pub type GenerationLimit = Int where 0 <= it <= 100

// Who recorded something, and when.
pub data Stamp { by: Text, at: Moment }

pub fn stamp(tx: Tx) -> Stamp { Stamp { by: tx.user_id, at: tx.now } }

pub data Strain { generation_limit: GenerationLimit, limit_set: Stamp }

pub type State {
  pub strains: store.Table<Text, Strain> = store.Table(),  // by name
}

pub State is store.Tables

pub const database = saved_state.Database<State>.new()

pub State is saved_state.Stored {
  // This runs after every change. If a rule is broken, nothing is saved.
  fn rules(before: State, after: State, edit tx: Tx) {
    State { strains } = after  // A new table won't compile until it's listed here.

    managers_set_limits = strains.all_changes(before.strains, (_, _, strain) => {
      strain is not none and tx.role >= manager_role
    })

    kept_limits =
      tx.keeps_rule("only a manager sets a limit, and no strain is removed", managers_set_limits)
    proved require kept_limits
  }
}
