# Notes

## Open questions about the spec

There are none.

## Rules that must always hold

An *entry* is one appearance of a song in a playlist. A *change* is an upload or an undo that added, removed or moved an entry.

1. When I remove one appearance of a song, its other appearances stay. Between them, my uploads from one version never remove more appearances of a song than the one that lacks most, or add more than the one that adds most.
2. My upload never removes a track that I hadn't seen.
3. If the list hasn't changed since I fetched it and no pin is in the way, it becomes just what I uploaded, by the fewest moves.
4. Within one round, shuffled or in order, I hear no entry twice and miss none that's in the list, however it changes, undos and picks included.
5. No upload or undo removes or moves a pinned entry, even the host's. A pin holds an entry and not a position, so other tracks may be added, removed or moved around it.
6. The host is told whenever two different members' moves contradict each other, and never that a member contradicted themselves. Such a conflict is only in the upload's reply.
7. Only the host and their friends see or change a playlist, and to anyone else it gives 404. Only I move my place in it.
8. If I send the same songs from the same version as one of my latest 100 uploads, that's a retry. It changes nothing and tells the host nothing twice, and its reply has today's list, with no changes or conflicts. The exception is an upload whose reply gave its own version back, which is tried afresh, since a pin may have been lifted.
9. If I undo the latest changes, newest first, and no pin is in the way, the list is just as it was before them, entry for entry.
10. An undo touches no entry but those of its change, and never overrides a later change that still stands. Only an undo brings an entry back.
11. The host may undo any change, and a friend only their own.
12. If my place shows a pick, and nothing changes meanwhile, that's the next track that I hear in that round.
13. My pick changes nothing in the playlist, in my other round, or for anyone else.
14. A pin never turns a move that I've already made into a new one. If going around the pin would, it refuses my new move instead.
15. If the tracks that my upload shares with today's list are already in my order, they stay in it, and nobody is told that our moves contradicted each other. Any appearance of a song is as good as another for this, once it's decided which ones I lack and how many are new. My removals are still made, my additions go among the tracks as they are now, and my conflicts with a removal are still reported.
16. Anyone who joins can be added as a friend, by the name that they joined with.
17. I can't pick an entry that my round has played or is playing, even in order, though I can pick another appearance of its song. Going back to a track takes a new round.

## Other rules

Reading an upload:
- A song that leaves one place and turns up in another in the same upload was moved. One that's removed, and added again by a later upload, is a new entry, which plays again.
- If an upload lacks appearances of a song, the fetched ones that its sender has already removed are the missing ones first, even if that needs more moves. A removal that a pin stopped, or that a friend had made first, isn't one of theirs.
- If it has extra appearances, the ones that its sender has already added are those first, and only the rest are new. One in another place is moved and keeps its id, and can meet a pin, a move or a removal like any other. Those that are still in the list are moved first, and adding an entry isn't moving it, so that alone is no conflict.
- What another member has done never counts as the sender's removal or addition, so the same song from two members is two entries.
- Where two readings need equally few moves, the service prefers these, in turn:
  - It takes a removal as being of an entry that's already gone.
  - It takes as moved the tracks that the sender has already moved since their version, even if that was undone or they were the first to repeat a friend's move.
  - It leaves pinned entries alone. A move that has been made already, by anyone, does that.
  - It has the sender's moves where they made them.
  - Of two appearances side by side, it takes the second as the one added or removed.

Applying an upload:
- An added or moved track goes where its neighbors were in the sender's version, even if they've since moved or gone, and after anything that others have put there.
- If a member adds a song or makes a move in the same place as they already have since that version, it does nothing, even if a friend has undone it. So a player that has missed two replies can't put a track back: from `a b c`, the uploads `a b c x`, `x a b c` and `a b c x y` give `x a b c y`.
- An upload that removes nothing more, and has its tracks in the order in which its sender's uploads since that version left them, moves nothing.
- A sender who agrees with today's order, as in rule 15, counts as having repeated the moves that gave it. If nobody has moved any of those tracks, a move that only passes tracks that have gone is made, and may pass ones that its sender hasn't seen. If a pin refuses one such move, none is made.
- If a move contradicts its sender's own and crosses a friend's too, the reply has both conflicts. If a friend had made the same move as the one that it contradicts, the friend is the rival.
- A move or removal that was refused is reported once, however often that member asks for it from that version. A move to another position counts as another move.
- An upload needs no idempotency key. If it or an undo is repeated under one and its reply was too long to store, the repeat gets 409 `already_done`.
- A playlist's uploads, undos and pins take turns. One that has waited for 25 seconds gets 503 `busy`, and has done nothing.

History and undo:
- The history has no changes from before it was released, so an older playlist's numbers don't start at 1.
- A move that's made is a change even if the songs end in the same order, as when all that it passed has gone.
- An undo removes the entries that its change added. Those that it removed or moved go back to the place that they left, even if their neighbors have since moved or gone, and before any track that someone put in that gap without seeing them there.
- A restored entry counts as added, but keeps its id, so a round that has played it doesn't play it again.
- An entry has changed since if a later change has moved, removed or restored it, unless undos have put it back as it was left. One that was restored, and then removed by another upload, isn't as the first removal left it.
- An undo can be undone, and adds nothing to the report. If the list would pass 10,000 entries, it gets 409 `full` and does nothing.
- To an upload from an earlier version, an undo's moves and removals are those of the member who undid. Restoring isn't moving, but a move from before the entry was removed still counts. A restored entry can be moved or removed from any version that had it.
- An undo doesn't count toward its maker's uploads. An undone upload still counts toward its sender's, so those from an earlier version don't repeat its additions, removals or moves.

Listening:
- Each member has one round in order and one shuffled, which all their players share.
- In order, a listener follows their track if it's moved, and goes on from where it was if it's removed. Once that removal is too old to be remembered, they go on from the track that they heard before it.
- In order, a listener goes on from their pick. A track that it passed over, or that lands behind them, plays once they've reached the end of the list.
- A new entry joins the rounds that are under way, or that have finished. A round never starts again by itself.
- A pick is shown as `{id, song}`, and follows its entry if that's moved. If the entry leaves the list and an undo restores it, the pick shows again, unless it has been replaced, cleared or dropped by a `next`, even one that had nothing to play. Adding its song again doesn't bring it back.

Sharing:
- A host adds a friend by name, without asking them.
- A friend who leaves or is removed loses their rounds, and their songs and their changes in the history stay. If they're added again, their earlier uploads are no longer known by their version and songs. Deleting an account deletes the playlists that it hosts.

Limits:
- A playlist has at most 10,000 entries and 200 friends, and a member hosts at most 20. A song's identifier and a playlist's name are 1 to 200 bytes, and identifiers are compared exactly.
- A page has at most 200 playlists, or 1,000 changes or conflicts.
- A version can be uploaded until over 20,000 entries have been moved or removed since, by uploads or undos. After that, for a version that the playlist never had, or for a tag from the first release, the reply is 409 `unknown_version`, and the player has to fetch again.
