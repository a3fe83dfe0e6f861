# Notes

## Open questions about the spec

- **What does a pin hold?** Here, no upload can remove or move a pinned entry. It doesn't hold a position: other tracks may be added, removed or moved around it.
- **Who wins when moves contradict each other?** Here, the later upload, and the host is told.
- **In order, what of a track that lands behind a listener?** Here, they hear it once they've reached the end of the list, so that a move never costs them a track.
- **How does the service know which version a player fetched?** Here, the player sends back the `version` that came with its list. Remembering each player's last fetch would go wrong whenever a reply was lost.

## Rules that must always hold

An *entry* is one appearance of a song in a playlist.

1. When I remove one appearance of a song, its other appearances stay.
2. My upload never removes a track that I hadn't seen.
3. If nobody else has changed the list and no pin is in the way, it becomes just what I uploaded, by the fewest moves.
4. Within one shuffle, I hear no entry twice and miss none that's still in the list, however it changes.
5. No upload removes or moves a pinned entry.
6. The host is told of moves that contradicted each other.
7. Only the host and their friends see or change a playlist, and only I move my place in it.
