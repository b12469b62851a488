# Notes

## Open questions about the spec
There are none.

## Rules that must always hold
1. When two devices change a file differently, I keep both versions. My edit is never lost to a deletion, even a deletion of the folder around it.
2. No restore loses a device's unsynced work. Nor does a sync that's cut off, repeated or overtaken by another device's, apart from the two cases under Cut-off syncs that the server can't tell.
3. Once my device has carried out a plan, it has the stored files, apart from those that it skipped or that a skipped file is in the way of. With the same `skip`, its next plan is empty unless something else changed. That listing is accepted even at a limit.
4. A sync changes nothing at a path that it skips, on my device or in the stored files.
5. A read-only device never changes the stored files.
6. The bytes that I download are the bytes that the checksum names.
7. Nobody but me and the devices that I've enrolled can see or change my folder, and only I can see or restore its earlier versions.
8. Every version that's offered has just the paths and bytes that it had. While the version before a restore is offered, I can undo the restore, unless rule 9 refuses that.
9. My devices' shares never grow past my limit, and no commit raises my stored bytes past my quota.
10. My history is within its limits after each commit, and never gets a sync refused for a quota. No commit, in any folder, makes the server forget those of a folder's latest commits that together are small.
11. Where sign-up isn't open, nobody gets an account without the code. The code is never in a reply or the log.
12. A request with a query parameter that its route doesn't take changes nothing.
13. While I'm logged in, full memory never stops me from removing a device, a folder or my account.
14. The count of older data at the first start changes no file, device, owner or record of a sync. It only records shares and bytes.

## Other rules
Conflicts
- The stored version keeps its path, so the device that syncs second gets the copy, as in `report (conflict from laptop).txt`. If that's taken or skipped, it's `report (conflict from laptop 2).txt`. The same change on both sides makes no copy.
- Where one side has a file and the other a folder, it's again the device's that moves, even if the stored one is skipped. A folder's files stay together, in `docs (conflict from laptop)/`.
- A copy's name is shortened if it would be too long, and the copy goes to the top of the folder if its path would be.

Renames
- A rename is recognized by content, so a file that's renamed and edited on one device is a deletion and a new file.
- An edit on one device follows a rename on another. But both files stay if the file was empty, the new path is in use, either path is skipped, or the rename is in doubt. They also stay if a cut-off plan was to make the rename at a path that's been skipped since.
- A rename is in doubt if a third path, even a skipped one, lost or gained the same content. A skipped file that's left out of `files` counts as having lost its content. An identical file that hasn't changed raises no doubt.
- A rename wins over a deletion, and two different renames of a file keep both names.
- Files that swap names are downloaded again.

Cut-off syncs
- A device reports only `finish`, so there are two cases that the server can't tell. If its user puts back the very bytes that a step replaced, deleted or moved, the step is planned again. And a file that's just what the plan was to leave there counts as received, even if the user wrote it.
- Anything else that its user writes at a path which the plan was to change gets a conflict copy, if a file is stored there. That's so even if the stored file has gone back to the version that the device had.
- At a skipped path, this is settled by the first listing that doesn't skip it, as if the syncs between hadn't happened.

Devices
- A read-only device gets back any stored file that it deletes, edits or renames. Its own edits stay on it, in a conflict copy if they're in a stored file's way.
- A device belongs to one folder. Its key works until it, its folder or its owner is removed, and a download that has begun may go on for up to 30 seconds more.
- A commit makes other plans stale even if they touch different files. A plan that has been committed, or has no commit, can still be finished.
- Content that's stored at any of the folder's paths, even a skipped one, isn't uploaded again. Content that only an earlier version has is.

Uploads and commits
- An empty upload, or one that's sent again, needs no room. A stale plan's uploads get no room above the quota.
- An upload whose `Content-Length` is over the listed size gets `wrong_content` before any refusal for room. A chunked one may be refused before it's read: with `over_quota` for a listed size of over twice the quota, or with 503.
- A device's next listing drops an upload whose content has been stored since. A removed folder's or device's bytes count against uploads until they're cleared away, a moment later.
- A commit that's stale or lacks an upload is told so, even if it's over the quota too.

History
- A lowered `HISTORY_BYTES` or `HISTORY_PATHS` takes effect at each owner's next commit, and not at startup.
- The oldest commit is the one that was made first, whatever the clock said. It's forgotten even if that frees no bytes.
- Forgotten history stops being offered and counted at once. Its bytes leave the disk a moment later.
- A commit keeps its device's name after that device is removed.
- With `path=`, a commit's counts are still those of the whole commit. A folder's path matches no commit.
- Deleting the history makes no commit, so open plans stay good.

Restoring
- Without `path`, an empty version can be restored, which with `exact` deletes every file.
- If several paths are in the way, `in_the_way` names one.
- A restore needs no share. Each device needs room for the restored paths at its next listing.

Older data
- In data from before there were quotas, each device gets a share of the paths in its agreed listing and its plan, even if that puts its owner over the limit. A plan from then gives its uploads no room above the quota.
- A read-only device's own files weren't recorded then. So until its share is next set, a listing of its that changes nothing is accepted without room, and leaves the share as it was. That keeps rule 3.
- A folder from before there was history offers versions from the one that it had then.

Requests
- A stray query parameter gets its 400 before the caller is checked, even if it has no value. If there are several, the first is named. A `?` with nothing after it is no query.
- `HOST=localhost` counts as a loopback address.
- Where sign-up is open, a `code` is ignored. Where it isn't, a body that can't be read gets `join_code` too.
- When memory is full, a removal's idempotency key may not be kept. A repeat of it then gets 404.
