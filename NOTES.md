# Notes

## Open questions about the spec

There are none.

## Rules that must always hold

An *entry* is one appearance of a song in a playlist. A *change* is an upload or an undo that added, removed or moved an entry.

1. When I remove one appearance of a song, its other appearances stay. Between them, my uploads from one version never remove more appearances of a song than the one that lacks most, or add more than the one that adds most.
2. My upload never removes a track that I hadn't seen.
3. If the list hasn't changed since I fetched it and no pin is in the way, it becomes just what I uploaded, by the fewest moves.
4. Within one shuffle, I hear no entry twice and miss none that's in the list, however it changes, undos and picks included.
5. No upload or undo removes or moves a pinned entry.
6. The host is told whenever two different members' moves contradict each other, and never that a member contradicted themselves.
7. Only the host and their friends see or change a playlist, and only I move my place in it.
8. A retry of my upload changes nothing, and tells the host nothing twice. The exception is an upload whose reply gave its own version back: a retry of that may take effect once a pin has been lifted.
9. If I undo the latest changes, newest first, and no pin is in the way, the list is just as it was before them, entry for entry.
10. An undo touches no entry but those of its change, and never overrides a later change that still stands. Only an undo brings an entry back.
11. The host may undo any change, and a friend only their own.
12. If my place shows a pick, and nothing changes meanwhile, that's the next track that I hear in that round.
13. My pick changes nothing in the playlist, in my other round, or for anyone else.
14. A pin never turns a move that I've already made into a new one.
15. If the tracks that my upload shares with today's list are already in my order, they stay in it, and nobody is told that our moves contradicted each other.
16. Anyone who joins can be added as a friend, by the name that they joined with.
17. I can't pick an entry that my round has played, even in order. Going back to a track takes a new round.

## Other rules

Uploads:
- A player sends back the `version` that came with its list.
- A song that leaves one place and turns up in another in the same upload was moved. One that's removed, and added again by a later upload, is a new entry, which plays again.
- If an upload lacks appearances of a song, the fetched ones that its sender has already removed are the missing ones first, even if that needs more moves.
- If it has extra appearances, the ones that its sender has already added are those first, and only the rest are new. One in another place is moved and keeps its id, and can meet a pin, a move or a removal like any other. Those that are still in the list are moved first, and adding an entry isn't moving it, so that alone is no conflict.
- Both of those count what any of the member's players has done since the version that's sent, and nothing that another member has. A removal that a pin stopped, or that a friend had made first, isn't one of theirs.
- Where two readings of an upload need equally few moves, the service takes a removal as being of an entry that's already gone. After that it takes as moved the tracks that the sender has already moved since their version, even if that was undone or they were the first to repeat a friend's move, and after that it leaves pinned entries alone. Then it looks for one that has the sender's moves where they made them. Otherwise, of two appearances side by side, the second is the one added or removed.
- A move that has been made already, by anyone, leaves a pin alone. An upload isn't read as going around a pin if that would make one of its sender's earlier moves again, so the pin refuses the new move instead.
- An added or moved track goes where its neighbors were in the sender's version, even if they've since moved or gone, and after anything that others have put there.
- Which appearances an upload lacks, and how many are new, is decided first. If it has the rest in today's order, counting any appearance of a song as good as another, it moves none of them. Its additions go among them as they are now, and its conflicts with a removal are still reported. Its sender counts as having repeated the moves that gave that order.
- But if nobody has moved any of them, a move that only passes tracks that have gone is still made, and may pass ones that its sender hasn't seen. If a pin refuses one such move, none is made.
- An upload that removes nothing more, and has its tracks in the order in which its sender's uploads since that version left them, moves nothing either.
- A member's upload of the same songs from the same version is a retry, for their latest 100 uploads. Its reply has today's list, and no changes or conflicts. But if the first reply gave that same version back, the upload is tried afresh, since a pin may have been lifted.
- In any other upload, if a member adds a song or makes a move in the same place as they already have since that version, it's taken for a retry and does nothing, even if a friend has undone it. The same song from two members is two entries.
- So a player that has missed two replies can't put a track back. From `a b c`, the uploads `a b c x`, `x a b c` and `a b c x y` give `x a b c y`.
- An upload needs no idempotency key. If it or an undo is repeated under one and its reply was too long to store, the repeat gets 409 `already_done`.
- A playlist's uploads, undos and pins take turns. One that has waited for 25 seconds gets 503 `busy`, and has done nothing.
- A conflict doesn't refuse an upload: the rest of it is applied. Of two moves that contradict each other, the later wins.
- A conflict between a member and themselves is only in the upload's reply. If the same move crosses a friend's too, the reply has both. If a friend had made the same move as the one that it contradicts, the friend is the rival.
- A pin holds an entry, and not a position, so other tracks may be added, removed or moved around it. Pins hold against the host's uploads too.
- Moves of different tracks that only end in an order that nobody had are reported if one of the friends had the two side by side, and otherwise aren't.
- A move or removal that was refused is reported once, however often that member asks for it from that version. A move to another position counts as another move.
- A version can be uploaded until over 20,000 entries have been moved or removed since, by uploads or undos. After that, for a version that the playlist never had, or for a tag from the first release, the reply is 409 `unknown_version`, and the player has to fetch again.

History and undo:
- The history keeps the latest 1,000 changes, less those whose preceding version is too old to upload. It has none from before it was released, so an older playlist's numbers don't start at 1.
- Undos count toward both of those limits: each is one of the 1,000 changes, and its moves and removals are among the 20,000. So a long run of them can push out the change that it's working back to, which then gives 404.
- A move that's made is a change even if the songs end in the same order, as when all that it passed has gone.
- An undo removes the entries that its change added. Those that it removed or moved go back to the place that they left, even if their neighbors have since moved or gone, and before any track that someone put in that gap without seeing them there.
- A restored entry counts as added, but keeps its id, so a round that has played it doesn't play it again.
- An undo skips an entry that a later change has moved, removed or restored, unless undos have since put it back as its change left it. An entry that was restored, and then removed by another upload, isn't as the first removal left it. It skips a pinned entry too, and does the rest.
- A removal or move that found the entry already gone, or already there, doesn't stop an undo and isn't made afterwards.
- An undo is a change too, and can be undone. It adds nothing to the report. If the list would pass 10,000 entries, it gets 409 `full` and does nothing.
- To an upload from an earlier version, an undo's moves and removals are those of the member who undid. Restoring isn't moving, but a move from before the entry was removed still counts. A restored entry can be moved or removed from any version that had it.
- An undo doesn't count toward its maker's uploads. An undone upload still counts toward its sender's, so those from an earlier version don't repeat its additions, removals or moves.

Listening:
- Each member has one round in order and one shuffled, which all their players share.
- In order too, an entry plays once in a round. A listener follows their track if it's moved, and goes on from where it was if it's removed. Once that removal is too old to be remembered, they go on from the track that they heard before it.
- In order, a track that lands behind a listener, or that their pick passed over, plays once they've reached the end of the list.
- A new entry joins the rounds that are under way, or that have finished. A round never starts again by itself.
- An entry can be picked if it's in the list and that round hasn't played it. So the one that's playing can't be, but another appearance of its song can. A refused pick leaves the earlier one as it was.
- A pick whose entry is out of the list shows again if an undo restores that entry, unless it has been replaced, cleared or dropped by a `next`, even one that had nothing to play. Adding its song again doesn't bring it back.

Sharing:
- A host adds a friend by name, without asking them. To anyone else, the playlist gives 404.
- A friend who leaves or is removed loses their rounds, and their songs and their changes in the history stay. If they're added again, their earlier uploads are no longer known by their version and songs. Deleting an account deletes the playlists that it hosts.

Limits:
- A playlist has at most 10,000 entries and 200 friends, and a member hosts at most 20. A song's identifier and a playlist's name are 1 to 200 bytes, and identifiers are compared exactly.
- The report keeps the latest 10,000 conflicts.
