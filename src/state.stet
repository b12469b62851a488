// The stored data, and the rules that every change to it has to pass.
import server/saved_state { Tx }
import server/store

const max_folders = 20

pub type FolderName = Text where 1 <= it.char_count() <= 100
pub data Folder { name: FolderName }

pub type State {
  // By owner and folder id.
  pub folders: store.Table<(Text, Text), Folder> = store.Table(),
}

pub State is store.Tables

pub const database = saved_state.Database<State>.new()

// Deletes a removed member's data. The library calls it as that member.
pub fn State.remove_member(edit self, edit tx: Tx, _member_id: Str) {
  _ = @folders.remove_range(:under(tx.user_id))
}

pub State is saved_state.Stored {
  keeps_members = true

  fn rules(before: State, after: State, edit tx: Tx) {
    // A new table won't compile until it's listed here.
    State { folders } = after

    own_folders = folders.all_changes(before.folders, ((owner, _), _, _) => owner == tx.user_id)
    tx.guard_rule("only its owner adds or removes a folder", own_folders)

    tx.guard_rule(
      "an owner's folders are within the quota",
      folders.count_under(tx.user_id) <= max_folders,
      message: "You have too many folders.",
    )
  }
}
