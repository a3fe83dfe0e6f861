# Reviews

## 2027-01-06, of 158488b

One bug was found. Everything below was seen on the built server.

### Bug: a member whose name is an email address can never be added as a friend

- **Input.** `POST /join` with `{"name": "di@example.com", "password": "a long password"}` gives 200. Ann, who hosts a playlist, then sends `PUT …/friends/di@example.com`.
- **Right answer.** 204, and Di shares the playlist. README.md says that this route adds a friend, and NOTES.md that "a host adds a friend by name, without asking them". Neither rules out any name that `/join` has accepted.
- **What it did.** 404 `not_found`, just as for a name that nobody has, and the playlist gives Di 404. It's the same with `%40`, after a restart, and for `g@h` and `a+b@c.de`, though `@ed` works. Di can log in, host a playlist and add friends to it. The reply to `/join` has `"unconfirmed": true`, but no route confirms or renames an account, so Di's only way in is a new account.

### For the owner to decide

These follow README.md or NOTES.md, but could hurt a user. The worst is first.

1. **After one lost reply, a second edit can be dropped or misplaced, with nobody else editing.** Each pair of uploads is from one version.
   - From `a b c`, Bo sends `a c` and then puts `b` back. `b` stays out, and the reply has no change or conflict.
   - From `a b c d e`, he drags `b` to the end, and then `c`, to send `a d e b c`. The list becomes `a d e c b`, with no conflict.
   - From `a b c d e`, he sends `a c d b e` and then `a c b e d`. The list becomes `a c e d b`, though all three lists had `b` before `e`. His reply has `crossed`.
   - Of the 256 pairs of single drags in five songs, 42 end in a list that isn't the second upload. In 14 of them the drags are of different tracks.
2. **A friend can wipe a playlist beyond undoing.** Bo replaces `a b c d e` with 10,000 songs, replaces those, and sends an empty list. The host's undo of his first change gets 404, and her upload of the old version gets 409.
3. **A member's second player can lose an addition without warning.** From `a b c`, Bo adds `x` on one player and later removes it. His other player, still on `a b c`, sends `a b c x y`, and the list becomes `a b c y`.
4. **The host isn't told of some orders that nobody wanted.** From `a b c d e f`, Bo sends `b c a d e f` and Cy sends `a b e c d f`. Both have `a` before `e`, but the list becomes `b e c a d f`, and the report is empty.
5. **An undo drops a friend's removal, and an old upload can make it later.** Bo and Cy both remove `b`, and undoing Bo's change brings it back. Cy's retry leaves it, until Cy has made 100 more uploads: then the same retry removes it.
6. **An undone move can be made again.** From `a b c d e`, Bo's `c d e a b` is undone. His `e a b` from the same version puts `e` before `a` again. The host is told.
7. **A repeated song can lose an entry that an equally short reading would spare.** From `b b a a a a b`, Cy sends `a a b` and Bo sends `b a b a a`. The last `b` goes, which leaves `a a`.
8. **A retry can remove a track once its pin is lifted.** Bo's removal of a pinned `b` is refused, Ann unpins it, and the same upload then removes it.
9. **A listener in order can't pick a track that they've heard.** It gets 409 `cannot_play`. This is NOTES.md's open question.

### Tried, with nothing wrong

- About 50,000 drawn uploads, lost replies, retries, undos, pins, picks and `next`s by three members, over HTTP, with the server killed now and then. A separate model checked the rounds, what each upload added and removed, the fewest moves, the pins, the history's counts, and undoing everything back to the empty list.
- Picks with odd bodies, from a stranger, from a removed friend and under a reused key. Eight callers at once on one shuffle, with picks and uploads: each of 380 entries played once.
- Data saved by the build before picks. Its rounds go on, and take picks. A `next` that's repeated under a key from before the upgrade gets its first reply, without `pick`.
- Songs with NULs, quotes, emoji and combining marks, odd names, bad version tags, and paging at the extremes.
- Lists of 10,000 songs of 200 bytes, with 2 to 10,000 different ones, reshuffled, cut and undone. The slowest upload took 1.3 s, going on from an undone reshuffle with repeated songs. Deleting the account of a host of 20 such lists removed them within about a second.

## 2027-01-06, of 136ffeb

This looked where the review above didn't, mostly at uploads that agree with each other, and at a pin that comes between two uploads. Two bugs were found. Everything below was seen on the built server. Ann hosts, and each upload is from the starting version unless it says otherwise.

### Bug: after a pin, an upload that repeats an order scrambles the list, or overrides a later move

- **Input.** In each case Bo misses the reply to his first upload, and then only appends `x`.
  1. From `a b c d`, Bo sends `c a d b`. Ann pins `c`. Bo sends `c a d b x`.
  2. From `b a a`, Bo sends `a b a`. Ann pins the first `a`, which is entry 3. Bo sends `a b a x`.
  3. From `a b c`, Bo sends `b a c`. Ann fetches that, sends `a b c`, and pins `b`. Bo sends `b a c x`.
- **Right answer.** `c a d b x`, `a b a x` and `a b c x`, with no moves or conflicts, which is what each gives without the pin. NOTES.md says that a move which a member has already made since that version "is taken for a retry and does nothing, even if a friend has undone it". In 1 and 2 the list is already in Bo's order, and nobody has asked for another.
- **What it did.**
  1. `c d a b x`, with two moves, and `crossed` in Bo's reply.
  2. `a a b x`, with no conflict in the reply or the report.
  3. `b a c x`, so Ann's move is lost. The report has `moved_twice`.
- **With two members.** In 1 and 2, if the last upload is Cy's, of just the list that Bo sent first, it gives `c d a b` and `a a b`. In 1 the report then says that Cy crossed Bo.

### Bug: the host is told that two friends contradicted each other when they agree

- **Input.** From `a b c d`, Bo sends `d b c a`, and Cy sends `d c a`. So both swap the first and last tracks, and Cy also removes `b`. Nothing is pinned.
- **Right answer.** `d c a`, with no conflict. README.md gives `moved_twice` as "both moved the entry, to different places". Both put `d` first, and they agree on the order of every two tracks.
- **What it did.** The list is right, but Cy's reply and the report have `moved_twice` for `d`, with Bo as the rival, `found_at` 0 and `wanted_at` 0.
- **It can spoil the list too.** From `a b c d e`, Bo sends `c d a e b`, and Cy sends that without `d`. The list should be `c a e b`. It becomes `c e a b`, though all three lists had `a` before `e`, and the report has `crossed`. The list is the same if Bo sends both, after a lost reply.

### For the owner to decide

1. **Dragging a track down one place is read as dragging its neighbor up, which can hide a conflict.** From `a b c d`, Bo drags `a` to the end, and Cy drags it down one, to send `b a c d`. The list stays `b c d a`, Cy's reply counts one move, and nobody is told.
2. **A song that both friends kept can vanish, depending on who is first.** From `a b c a`, Bo sends `b a c` and Cy sends `b a`. The list becomes `b`, with no conflict. If Cy is first, it becomes `b a`.
3. **After a lost reply, a removal can reorder a repeated song.** From `b c d`, Bo sends `d b d c` and then `d b d`. The list becomes `d d b`, with no conflict. README.md warns of extra moves here, but not of a wrong order.
4. **Of two drags to the top, the earlier stays on top.** From `a b c d`, Bo sends `c a b d` and Cy sends `d a b c`. The list becomes `c d a b`, and nobody is told.

### Tried, with nothing else wrong

- Over 180,000 drawn playlists of three to seven songs, each with a few uploads. They tried identical uploads, pairs of single edits with the first undone, and whether a conflict is hidden by a third member's change, by an undo of an undo, or by starting from different versions. Only the last hid one, where a new song had come between the two tracks, as NOTES.md allows.
- A deleted account whose name is taken by a newcomer, who gets none of its access, changes or idempotency keys.
- Uploads whose `songs` are missing, null, given twice, cut short or not valid text. Each gets 400.
- Lists of 10,000 songs, some of which JSON makes six times as long, sorted and reshuffled from an old version after an undo and a pin. The slowest upload took 1.1 s.
- A whole shuffle of 10,000 entries under idempotency keys, with the server killed three times. Each entry played once.
- Forty friends uploading 9,000 songs at once, with the server killed midway, and all of them retrying. Each edit was made once.
- Deleting the account of a host of 20 playlists with full histories.
- Data saved by the first release, 75e312d. Its entries, pins, report and rounds go on, and a new upload can be undone.
- Each data file cut short, the folder reached through a link, and a second server on it. The server either has all the data, or refuses to start and says why.
