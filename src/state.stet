// The stored data, and the rules that every change to it has to follow.
import server/saved_state
import server/store
import ./build_id { BuildId }
import ./dictionary { Dictionary }

pub type State { dictionaries: store.Table<BuildId, Dictionary, store.OnDisk> = store.Table() }

pub State is store.Tables

pub const database = saved_state.Database<State>.new()

pub State is saved_state.Stored {
  fn rules(before: State, after: State, edit tx: saved_state.Tx) {
    dictionaries_are_fixed = after.dictionaries.all_old_rows(before.dictionaries, _ => false)
    tx.guard_rule("a dictionary is never changed or removed", dictionaries_are_fixed)
  }
}

// ## Dictionaries

pub type UploadOutcome = stored | unchanged | conflict

// A build keeps its first dictionary, so a build machine can safely send it again.
pub fn State.add_dictionary(edit self, dictionary: Dictionary) -> UploadOutcome {
  if @dictionaries.get(dictionary.build) is some(first) {
    return if first == dictionary { :unchanged } else { :conflict }
  }

  @dictionaries.insert(dictionary.build, dictionary)
  :stored
}
