// The stored data, and the rules that every change to it has to follow.
import server/saved_state { Tx }
import server/store
import ./names { Name }

// `operator` is the id of the member who speaks for the authority.
pub data Authority { name: Name, operator: Text }
pub data AuthorityIndexes { operator: store.Index<Text> }

pub AuthorityIndexes is store.Indexes<Text, Authority> {
  fn add_keys(edit self, _id: Text, authority: Authority) { @operator.add(authority.operator) }
}

pub data State {
  authorities: store.Table<Text, Authority, store.InMemory, AuthorityIndexes> = store.Table(),
}

pub State is store.Tables

pub const database = saved_state.Database<State>.new()

pub State is saved_state.Stored {
  keeps_members = true

  fn rules(before: State, after: State, edit tx: Tx) {
    // A new table won't compile until it's listed here.
    State { authorities } = after

    own_authorities = authorities.all_changes(before.authorities, (_, was, now) => {
      was is none and now?.operator == tx.user_id
    })

    kept_own_authorities = tx.keeps_rule(
      "an authority keeps its name, and the member who registered it",
      own_authorities,
    )
    proved require kept_own_authorities

    check_quotas(after, edit tx)
  }
}

// A request may break these, and then gets a 409 with the rule's message.
fn check_quotas(state: State, edit tx: Tx) {
  tx.guard_rule(
    "a member has at most 100 authorities",
    state.authorities.count_by(it => it.operator, tx.user_id) <= 100,
    message: "You have too many authorities.",
  )
}
