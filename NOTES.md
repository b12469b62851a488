# Notes

## Rules that must always hold
1. When two devices change a file differently, I keep both versions.
2. My edit is never lost to a deletion, even a deletion of the folder around it.
3. Once my device has carried out a plan, it has the stored files apart from those it skipped. A stored file waits while a skipped file on the device is in its way. With the same `skip`, its next plan is empty unless something else changed. That listing is accepted even at a limit.
4. A read-only device never changes the stored files.
5. A sync that's cut off, repeated or overtaken by another device's loses none of my work, apart from the two cases under Devices that the server can't tell.
6. The bytes that I download are the bytes that the checksum names.
7. Nobody but me and the devices that I've enrolled can see or change my folder.
8. Where sign-up isn't open, nobody gets an account without the code. The code is never in a reply or the log.
9. My devices' shares never grow past my limit, and no commit raises my stored bytes past my quota.
10. Every version that's offered has just the paths and bytes that it had, and only I can see or restore it.
11. A restore loses none of a device's unsynced work. While the version before it is offered, I can undo it, unless rule 9 refuses that.
12. My history is within its limits after each commit, and never gets a sync refused for a quota.
13. The count of older data at the first start changes no file, device, owner or record of a sync. It only records shares and bytes.
14. A sync changes nothing at a path that it skips, on my device or in the stored files.
15. A request with a query parameter that its route doesn't take changes nothing.
16. No commit, in any folder, makes the server forget those of a folder's latest commits that together are small.
17. While I'm logged in, full memory never stops me from removing a device, a folder or my account.

## Other rules
Paths
- Paths are compared byte for byte, so `Readme` and `README` are two files. A device whose disk can't hold both can't carry out a plan that has both, until one is renamed elsewhere. It also has to allow for a step that renames one to the other, whose new path won't look free.
- Names that are unsafe on Windows, such as `C:/a`, are accepted. It's for a device to check them.
- Empty folders aren't synced. A folder exists as long as a file is in it.

Conflicts
- The stored version keeps its path, so the device that syncs second gets the copy, as in `report (conflict from laptop).txt`. If that's taken, it's `report (conflict from laptop 2).txt`.
- Where one side has a file and the other a folder, it's again the device's that moves. A folder's files stay together, in `docs (conflict from laptop)/`.
- A copy's name is shortened if it would be too long, and the copy goes to the top of the folder if its path would be.
- When a folder is deleted, files in it that another device edited or added stay. The rest go.
- The same change on both sides isn't a conflict.
- A device that downloaded a file, was cut off before `finish`, and then edited it gets a conflict copy. So does one that writes any path which its cut-off plan was to change, if a file is stored there, even one that has gone back to the version that the device had.

Renames
- A rename is recognized by content, so a file that's renamed and edited on one device is a deletion and a new file.
- An edit on one device follows a rename on another, unless the file was empty, the new path is in use, or the rename is in doubt because a third path lost or gained the same content. Then both files stay. An identical file that hasn't changed raises no doubt.
- A rename wins over a deletion, and two different renames of a file keep both names.
- Files that swap names are downloaded again, but never uploaded again.

Devices
- A device reports only `finish`, and not each step. If it's cut off before that, and its user puts back the very bytes that a step replaced, deleted or moved, the step is planned again. A file that's just what the plan was to leave there counts as received, even if the user wrote it.
- A read-only device's edits stay on it, and go nowhere else. One that's in the way of a stored file is moved to a conflict copy.
- A read-only device gets back any stored file that it deletes, edits or renames.
- A device belongs to one folder, and has one plan, which its next listing replaces.
- A restore or any other device's commit makes a plan stale, even if they touch different files. A plan that has been committed, or has no commit, can still be finished.
- A device's key works until the device, its folder or its owner is removed. A download that has begun may go on for up to 30 seconds more.
- A device sees nothing of history, so it has to upload content that only an earlier version has.

Skipping
- What either side did at a skipped path is synced by the first listing that doesn't skip it, as if the syncs between hadn't happened. That includes what a cut-off plan was to do there.
- A conflict copy never gets a skipped path. It takes the next number.
- If the device lists a file named `d` and skips `d/x`, its plan has no download of a stored `d/y`. That stays stored, and comes once `d` isn't skipped.
- A share counts a skipped path that's no longer stored or listed, if the device had a file there or a cut-off plan was to give it one.
- A skipped stored file `d` is still in the way of the device's `d/y`, which moves to `d (conflict from laptop)/y`.
- An edit doesn't follow a rename to or from a skipped path, or one that a cut-off plan was to make at a path that's been skipped since. Both files stay.
- A skipped path can put a rename in doubt, as any third path can. A skipped file that's left out of `files` may have been moved, so it counts as having lost its content.
- Content that's stored at a skipped path needn't be uploaded again.
- A plan is refused with `too_many_files` if the folder would be over a listing's limits, or the device's next listing would, with the skipped files that it listed.

History
- A lowered `HISTORY_BYTES` or `HISTORY_PATHS` takes effect at each owner's next commit, and not at startup. Their history is over the new limit until then.
- A commit keeps its device's name after that device is removed.
- An owner's oldest commit is the one that was made first, in any of their folders whose history isn't small, whatever the clock said. It's forgotten even if that frees no bytes.
- A commit that's over a limit by itself is forgotten at once, along with its folder's earlier ones. Each of its owner's other folders is cut down until its history is small.
- With `path=`, a commit's counts are still those of the whole commit. A folder's path matches no commit.
- Forgotten history stops being offered and counted at once. Its bytes leave the disk a moment later.
- Deleting the history makes no commit, so open plans stay good.

Restoring
- Without `path`, an empty version can be restored, which with `exact` deletes every file. That's how the restore of a wiped folder is undone.
- Undoing a restore gets `over_quota` if it would raise the owner's stored bytes past `OWNER_BYTES`, until there's room.
- `in_the_way` names the path that would be both a file and a folder. If there are several, it names one.
- A restore needs no share. Each device needs room for the restored paths at its next listing.

Data from before there were shares
- At its first start, each device gets a share of the paths in its agreed listing and its plan, even if that puts its owner over the limit.
- A read-only device's own files weren't recorded. So until its share is next set, a listing of its that changes nothing is accepted without room, and leaves the share as it was. That keeps rule 3.
- A plan from then gives its uploads no room above the quota. The next listing's does.

Queries
- A parameter that a route doesn't take gets its 400 before the caller is checked, even if it has no value. If there are several, the first is named. A `?` with nothing after it is no query.

Signing up
- `HOST=localhost` counts as a loopback address.
- Every value of `STET_BEHIND_PROXY` closes sign-up, apart from `none`, which says that there's no proxy.
- Where sign-up is open, a `code` is ignored. Where it isn't, a body that can't be read gets `join_code` too.

Limits
- Shares and the limits on history are the only bounds on what an owner takes in memory, and no other is to be added. Stored files without a device, listings that are being planned and idempotency keys aren't counted.
- A listing gets no slack above its own limits, even after a sync that was cut off.
- A commit is all or nothing, though everyone's writes wait for it, and nothing limits how often.
- When memory is full, a removal's idempotency key may not be kept. A repeat of it then gets 404.
- A stale plan would free nothing, so its uploads get no room above the quota. An empty upload, or one that's sent again, needs no room.
- An upload whose `Content-Length` is over the listed size gets `wrong_content` before any refusal for room. A chunked one has no length to go by, so if it's refused before it's read, it gets that refusal: `over_quota` for a listed size of over twice the quota, or 503.
- A device's next listing drops an upload whose content has been stored since. A removed folder's or device's bytes count against uploads until they're cleared away, a moment later.
- A commit that's stale or lacks an upload is told so, even if it's over the quota too.
