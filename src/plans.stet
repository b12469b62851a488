// A device's routes for getting a plan and reporting on it.
import error
import json { Json }
import settings
import server/http { Created, Reply, Request, Response, SignedIn }
import server/verbs { Verbs }
import ./access
import ./listings { Entry, Listing }
import ./paths { FilePath }
import ./quotas { Quotas }
import ./skips { Skip }
import ./state { database }
import ./steps { Step }
import ./sync

const max_drafts = 3
const max_skipped = 1000

// This has room for the largest listing and `skip`, even if all that isn't ASCII is written as \u
// escapes.
const whole_listing = http.Options { max_body: 32 << 20, cpu: 30s, memory: 1 << 30 }

// A commit that replaces every file of the largest folder takes about 6 s.
const whole_plan = http.Options { cpu: 30s, memory: 1 << 30 }

pub fn add_routes(edit router: http.Router<Text>) {
  router.with(whole_listing, group => group.write("POST /plans", submit))
  router.with(whole_plan, group => {
    group.write("POST /plans/:id/commit", commit)
    group.write("POST /plans/:id/finish", finish)
  })
}

type SkipList = List<FilePath> where it.size <= max_skipped, "must have at most 1000 paths"

// `files` has no default, since an empty listing says that everything was deleted.
data Submission is Json { files: List<Entry>, skip: SkipList = [] }
data PlanView is Json { id: Text, steps: List<Step> }

// An idempotency key is ignored here. Submitting again is always safe, and a stored response could
// be a plan that has since been replaced.
fn submit(caller: SignedIn<Text>, request: Request, submission: Submission) -> Created<PlanView> {
  // An earlier request that the device gave up on may still be saved while this one is planning.
  for _ in 0..max_drafts {
    draft = database.read(request, state => {
      skip = Skip(submission.skip.map(path => Text(path)))
      sync.draft(state, access.device(state, caller.id), listing_in(submission), skip)
    })

    saved = database.change(caller, (state, tx) => {
      limits = settings.Given<Quotas>.get()
      sync.save(edit state, access.device(state, tx.user_id), draft, tx.new_id(), limits)
    })

    if saved is some(id) { return Created(PlanView { id, steps: draft.steps }) }
  }

  fail error.conflict("This device is syncing already. Submit its listing again.", code: "stale")
}

fn listing_in(submission: Submission) -> Listing {
  listing = listings.from_entries(submission.files) catch clash {
    fail error.bad_request(
      "files[{clash.index}] repeats a path, or makes one both a file and a folder.",
      code: "paths_clash",
    )
  }

  if not listings.is_within_limits(listing) {
    fail error.new(413, "The listing has too many files.", code: "too_many_files")
  }

  listing
}

fn commit(caller: SignedIn<Text>, request: Request, id: Str) -> Response {
  database.write(request, caller, (state, tx) => {
    limits = settings.Given<Quotas>.get()
    sync.commit(edit state, access.writer(state, tx.user_id), id, tx.now, limits)
    http.empty(204)
  })
}

fn finish(caller: SignedIn<Text>, request: Request, id: Str) -> Response {
  database.write(request, caller, (state, tx) => {
    sync.finish(edit state, access.device(state, tx.user_id), id)
    http.empty(204)
  })
}
