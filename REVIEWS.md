# Reviews

## 2027-01-07, of 3c4670c

**No bug was found.**

### What was tried
All of it was on the built server.
- About 5,000 random histories on three devices, with skips, restores, overlapping and cut-off syncs, paths at the limits and names that look like conflict copies. No work was lost, each next plan was empty, each commit did what its steps said, and each offered version read back as it was.
- Four devices syncing at once while the server was killed 12 times. All 843 files reached every device.
- A stranger and a device on the owner's routes, repeats with idempotency keys, a second server on the same data, and an upgrade from 2e997ec's data with an open and a cut-off plan.
- Malformed bodies, queries and cursors, odd device names, the edges of the quota on bytes, and README.md's examples.
- A 4 GiB file, 25,000 conflicts in one plan, listing old versions after 49,000 files were renamed three times, and removing a folder or an account that has eight of the largest plans open.

### For the owner to decide
Each of these was seen, and may well be deliberate. Those that could hurt most are first.

1. **Is it fine that one device can wipe out the history of your other folders?** `thesis` was deleted in one folder. A device of another folder then added 50,000 empty files and renamed them twice, which took 18 s and none of the quota on bytes. Restoring `thesis` got 404 `no_such_version`. So a stolen or runaway device can end undo everywhere.
2. **Should a proxy close sign-up?** With `STET_BEHIND_PROXY=https`, and neither `HOSTS` nor `JOIN_CODE`, a stranger's forwarded `POST /join` made an account. README.md warns that the server can't see a proxy, but here it has been told of one.
3. **Should a skipped file be safe if its name is spelled differently, or its folder has moved?** With `Mail.pst` stored, a listing that leaves it out and skips `mail.pst` deletes it. So does renaming `mail/` to `post/` and skipping the locked `post/m.pst`, and the desktop then deletes its copy. It comes back once the laptop lists it.
4. **Is it fine to lose an undo after a cut-off sync?** The laptop downloads `f` as `2`, misses `finish`, and its user puts `1` back. The next sync replaces it with `2` and makes no copy. A deleted file that's put back is deleted again. Skipping `f` keeps this open for as long as it's skipped. The bytes are then only in history.
5. **Should skipping make a conflict when only one device changed anything?** The laptop replaces the file `d` with `d/x` and `d/y`, and skips `d/x`. Its `d/y` is moved to `d (conflict from laptop)/y`, and stays there once `d/x` has synced.
6. **Should wrong join codes be limited in rate?** 20,000 guesses from one address took 3 s, and none got 429, though README.md says that signing up is limited. That only matters if the code can be guessed.
7. **Should a device that's cut off amid renames be able to list?** In a folder near 8,000,000 bytes of paths, one that stopped after 100 renames got 413 `too_many_files` for the fresh listing that README.md tells it to send.
8. **Should paths that are unsafe on Windows be refused?** `C:/a` and `NUL` are stored, so each device has to check for them.
9. **Should an upload that's too long get 422?** Sending `abcd` for a listed `abc`, as when a file grows during a sync, gets 413 `too_large`. README.md gives only 422 `wrong_content` for bytes of the wrong size.
10. **Is it fine for uploads to wait while history is cleared away?** After a history of 50,000 contents was deleted, the next sync took 10 s. The library's documentation says that an upload gets 503 after 20 s of that, which wasn't tried.

NOTES.md's first open question behaves as it says there.
