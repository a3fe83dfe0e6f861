# Reviews

## 2027-01-06, of 158488b

One bug was found. Everything below was seen on the built server.

### Bug: a member whose name is an email address can never be added as a friend

- **Input.** `POST /join` with `{"name": "di@example.com", "password": "a long password"}` gives 200. Ann, who hosts a playlist, then sends `PUT …/friends/di@example.com`.
- **Right answer.** 204, and Di shares the playlist. README.md says that this route adds a friend, and NOTES.md that "a host adds a friend by name, without asking them". Neither rules out any name that `/join` has accepted.
- **What it did.** 404 `not_found`, just as for a name that nobody has, and the playlist gives Di 404. It's the same with `%40`, after a restart, and for `g@h` and `a+b@c.de`, though `@ed` works. Di can log in, host a playlist and add friends to it. The reply to `/join` has `"unconfirmed": true`, but no route confirms or renames an account, so Di's only way in is a new account.

### For the owner to decide

These follow README.md or NOTES.md, but could hurt a user. The worst is first.

1. **After one lost reply, a second edit can be dropped or misplaced, with nobody else editing.** Each pair of uploads is from one version.
   - From `a b c`, Bo sends `a c` and then puts `b` back. `b` stays out, and the reply has no change or conflict.
   - From `a b c d e`, he drags `b` to the end, and then `c`, to send `a d e b c`. The list becomes `a d e c b`, with no conflict.
   - From `a b c d e`, he sends `a c d b e` and then `a c b e d`. The list becomes `a c e d b`, though all three lists had `b` before `e`. His reply has `crossed`.
   - Of the 256 pairs of single drags in five songs, 42 end in a list that isn't the second upload. In 14 of them the drags are of different tracks.
2. **A friend can wipe a playlist beyond undoing.** Bo replaces `a b c d e` with 10,000 songs, replaces those, and sends an empty list. The host's undo of his first change gets 404, and her upload of the old version gets 409.
3. **A member's second player can lose an addition without warning.** From `a b c`, Bo adds `x` on one player and later removes it. His other player, still on `a b c`, sends `a b c x y`, and the list becomes `a b c y`.
4. **The host isn't told of some orders that nobody wanted.** From `a b c d e f`, Bo sends `b c a d e f` and Cy sends `a b e c d f`. Both have `a` before `e`, but the list becomes `b e c a d f`, and the report is empty.
5. **An undo drops a friend's removal, and an old upload can make it later.** Bo and Cy both remove `b`, and undoing Bo's change brings it back. Cy's retry leaves it, until Cy has made 100 more uploads: then the same retry removes it.
6. **An undone move can be made again.** From `a b c d e`, Bo's `c d e a b` is undone. His `e a b` from the same version puts `e` before `a` again. The host is told.
7. **A repeated song can lose an entry that an equally short reading would spare.** From `b b a a a a b`, Cy sends `a a b` and Bo sends `b a b a a`. The last `b` goes, which leaves `a a`.
8. **A retry can remove a track once its pin is lifted.** Bo's removal of a pinned `b` is refused, Ann unpins it, and the same upload then removes it.
9. **A listener in order can't pick a track that they've heard.** It gets 409 `cannot_play`. This is NOTES.md's open question.

### Tried, with nothing wrong

- About 50,000 drawn uploads, lost replies, retries, undos, pins, picks and `next`s by three members, over HTTP, with the server killed now and then. A separate model checked the rounds, what each upload added and removed, the fewest moves, the pins, the history's counts, and undoing everything back to the empty list.
- Picks with odd bodies, from a stranger, from a removed friend and under a reused key. Eight callers at once on one shuffle, with picks and uploads: each of 380 entries played once.
- Data saved by the build before picks. Its rounds go on, and take picks. A `next` that's repeated under a key from before the upgrade gets its first reply, without `pick`.
- Songs with NULs, quotes, emoji and combining marks, odd names, bad version tags, and paging at the extremes.
- Lists of 10,000 songs of 200 bytes, with 2 to 10,000 different ones, reshuffled, cut and undone. The slowest upload took 1.3 s, going on from an undone reshuffle with repeated songs. Deleting the account of a host of 20 such lists removed them within about a second.
