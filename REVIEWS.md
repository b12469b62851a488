# Reviews

The owner has answered questions 1 to 17. Numbers 1, 2, 9, 11 and 12 were faults, and are fixed. The rest stay as they work, and README.md now covers 6, 13, 15 and 16.

## 2027-01-07, of 3c4670c

**No bug was found.**

### What was tried
All of it was on the built server.
- About 5,000 random histories on three devices, with skips, restores, overlapping and cut-off syncs, paths at the limits and names that look like conflict copies. No work was lost, each next plan was empty, each commit did what its steps said, and each offered version read back as it was.
- Four devices syncing at once while the server was killed 12 times. All 843 files reached every device.
- A stranger and a device on the owner's routes, repeats with idempotency keys, a second server on the same data, and an upgrade from 2e997ec's data with an open and a cut-off plan.
- Malformed bodies, queries and cursors, odd device names, the edges of the quota on bytes, and README.md's examples.
- A 4 GiB file, 25,000 conflicts in one plan, listing old versions after 49,000 files were renamed three times, and removing a folder or an account that has eight of the largest plans open.

### For the owner to decide
Each of these was seen, and may well be deliberate. Those that could hurt most are first.

1. **Is it fine that one device can wipe out the history of your other folders?** `thesis` was deleted in one folder. A device of another folder then added 50,000 empty files and renamed them twice, which took 18 s and none of the quota on bytes. Restoring `thesis` got 404 `no_such_version`. So a stolen or runaway device can end undo everywhere.
2. **Should a proxy close sign-up?** With `STET_BEHIND_PROXY=https`, and neither `HOSTS` nor `JOIN_CODE`, a stranger's forwarded `POST /join` made an account. README.md warns that the server can't see a proxy, but here it has been told of one.
3. **Should a skipped file be safe if its name is spelled differently, or its folder has moved?** With `Mail.pst` stored, a listing that leaves it out and skips `mail.pst` deletes it. So does renaming `mail/` to `post/` and skipping the locked `post/m.pst`, and the desktop then deletes its copy. It comes back once the laptop lists it.
4. **Is it fine to lose an undo after a cut-off sync?** The laptop downloads `f` as `2`, misses `finish`, and its user puts `1` back. The next sync replaces it with `2` and makes no copy. A deleted file that's put back is deleted again. Skipping `f` keeps this open for as long as it's skipped. The bytes are then only in history.
5. **Should skipping make a conflict when only one device changed anything?** The laptop replaces the file `d` with `d/x` and `d/y`, and skips `d/x`. Its `d/y` is moved to `d (conflict from laptop)/y`, and stays there once `d/x` has synced.
6. **Should wrong join codes be limited in rate?** 20,000 guesses from one address took 3 s, and none got 429, though README.md says that signing up is limited. That only matters if the code can be guessed.
7. **Should a device that's cut off amid renames be able to list?** In a folder near 8,000,000 bytes of paths, one that stopped after 100 renames got 413 `too_many_files` for the fresh listing that README.md tells it to send.
8. **Should paths that are unsafe on Windows be refused?** `C:/a` and `NUL` are stored, so each device has to check for them.
9. **Should an upload that's too long get 422?** Sending `abcd` for a listed `abc`, as when a file grows during a sync, gets 413 `too_large`. README.md gives only 422 `wrong_content` for bytes of the wrong size.
10. **Is it fine for uploads to wait while history is cleared away?** After a history of 50,000 contents was deleted, the next sync took 10 s. The library's documentation says that an upload gets 503 after 20 s of that, which wasn't tried.

NOTES.md's first open question behaves as it says there.

## 2027-01-07, of feaac9f

**No bug was found.** The code is the same as above, and this review looked where that one didn't.

### What was tried
All of it was on the built server.
- About 5,300 random histories in which one device edits and two only receive, with skips and cut-off syncs. No conflict copy was made, no deleted file came back, and all ended with the editor's files.
- Uploads that were chunked, cut short or took 100 s, a listing that took 100 s, and resumed downloads. Removing the device or the folder, listing again, and deleting the content, each during a transfer.
- A stored file and the journal, each cut short, altered and missing. No wrong bytes were served, and a damaged journal stopped the server from starting. Going back to an older copy of the data, through a link, lost no device's work.
- Full memory, and writes that the disk refused, by a limit on a file's size. 48 of the largest listings at once, six of the largest restores at once, and 100,000 idempotency keys.
- 50,000 identical files, 25,000 files that became folders and back, paths 500 folders deep, 7,000 conflict copies whose names are cut to the same text, paging at the longest paths, and 400 devices.
- The smallest and largest settings, odd join codes, misspelled and repeated JSON fields, and signing up from another site's page.

### For the owner to decide
Each of these was seen, and may well be deliberate. Those that could hurt most are first, and the numbers go on from above.

11. **Should a query that a route doesn't know be refused?** Reading history takes `?path=`, but writes ignore it. `DELETE /folders/:id/history?path=z` got 204, and forgot the whole folder's history for good. `POST /folders/:id/restore?path=z` with `exact` restored all of the folder, and deleted a newer file elsewhere. An unknown field in a body gets 400.
12. **Should removing things work when memory is full?** With `STET_MEMORY=1G`, which is less than README.md advises, devices of five owners listed up to 50,000 new files each until they were refused. Removing a device with such a plan, its folder or its account then got 507 `memory`, even after a restart. It worked once the smaller devices had been removed, and at `2G` it worked at once. README.md says in one place that requests which add data get 507, and in another that all writes do. Near the limit, listings also got 503 and 500 `unsure`.
13. **Should a device be able to replace bytes that the server has lost?** With stored file `a` cut short on the server's disk, its download gets 503 every time. A new device stops there, as README.md tells it to, and never gets `z`. The laptop has a good copy, but its plan is empty, and sending the bytes gets 404 `not_wanted`. Deleting `a`, syncing and putting it back mends it.
14. **Should the server warn if `HISTORY_BYTES` is below `OWNER_BYTES`?** At 1,000 and 2,000, a wipe of 1,500 bytes was committed, and restoring it got 404 `no_such_version`. README.md gives that rule, and the defaults are safe. But someone who raises only `OWNER_BYTES` past 100 GiB may lose the undo that matters most.
15. **Should an abandoned sync hold the quota for ever?** The laptop uploaded a whole quota's bytes and never committed. With nothing stored, the desktop's one byte got 403 `over_quota`, for which README.md says to delete more. The list of devices doesn't show which one holds the room. It's freed when the laptop lists without that file.
16. **Should a device that's over the quota still receive changes?** Its downloads come after the refused upload, so it gets none until it skips the large file. README.md doesn't give `skip` as a way out.
17. **Is it fine that one owner can slow all others?** While one device renamed 50,000 empty files over and over, another owner's one-file syncs took up to 6 s each, and up to 11 s during restores. 48 listings at once from one read-only device took the server to 2.5 GB.

Question 10's untried case does happen. After four folders of 50,000 different files were removed, that owner's uploads got 503 for about 40 s. Another owner's went through at once.
