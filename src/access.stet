// Who may do what. Handlers find folders and devices only through these functions.
import error
import ./state { State }

// A folder that belongs to the caller. Only this module can make one.
pub check OwnFolder { pub id: Text }

// Someone else's folder gets 404, as if it didn't exist.
pub fn own_folder(state: State, user_id: Str, id: Str) -> OwnFolder {
  _ = error.found(state.folders.get((user_id, id)))
  OwnFolder { id }
}
