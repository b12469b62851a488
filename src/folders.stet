// An owner's routes for their folders.
import json { Json }
import server/http { Created, Reply, Request, Response, SignedIn }
import server/verbs { Verbs }
import ./state { database, Folder, FolderName }

pub fn add_routes(edit router: http.Router<Text>) { router.write("POST /folders", create) }

data NewFolder is Json { name: FolderName }
data FolderView is Json { id: Text, name: Text }

fn create(caller: SignedIn<Text>, request: Request, new: NewFolder) -> Response {
  database.write(request, caller, (state, tx) => {
    id = tx.new_id()
    state.folders.insert(id, Folder { owner: tx.user_id, name: new.name })
    Created(FolderView { id, name: new.name }).respond()
  })
}
