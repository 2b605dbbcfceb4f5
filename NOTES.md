# Notes

## Open questions
- **What if the main process is over the hard ceiling by itself, and keeps starting helpers?** The spec spares it while any expendable helper remains, so its helpers are stopped as they come, and it may never be. That is followed to the letter. `--main-limit` closes the gap, and has no default because the spec gives none. Should it default to the hard ceiling?
- **Is a helper that the user didn't rank expendable?** Taken as yes, after all the ranked ones. `--keep` says otherwise.
- **Which signal warns, and who gets it?** Taken as SIGURG to the whole tree, because a process that doesn't expect it ignores it. SIGUSR1 would kill most programs.
- **What becomes of helpers that outlive the main process?** Taken as: they are stopped, so that none runs on without a ceiling. `--wait` watches them until they finish instead.

## Rules that must always hold
1. My main process is stopped only when it has passed its own limit, or the tree is over the hard ceiling and no expendable helper remains.
2. While my command runs, a helper is stopped only when the tree is over the hard ceiling. Helpers go in the order that I ranked them, the largest first within a rank, and never one that I asked to keep.
3. After each stop, memory is measured again before another victim is chosen.
4. A tree that stays over the hard ceiling loses a process, even if that process ignores SIGTERM or has left its parent.
5. The shares in the report add up exactly to the peak, and the peak is the largest total that was sampled.
6. A process that my command didn't start is never counted or signaled.
7. A warning is never sent to a process that would die for lack of a handler.
