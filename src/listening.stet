// The routes for listening. Each listener has a round of their own for each order.
import error
import json { Json }
import server/http { Request, Response, SignedIn }
import server/verbs { Verbs }
import ./access
import ./round { Order, Round }
import ./state { database }
import ./tracks { Entry, Tracks }

pub fn add_routes(edit router: http.Router<Text>) {
  router.read("GET /playlists/:id/rounds/:order", show)
  router.write("POST /playlists/:id/rounds/:order/next", play_next)
  router.write("DELETE /playlists/:id/rounds/:order", start_again)
  router.write("PUT /playlists/:id/rounds/:order/pick", set_pick)
  router.write("DELETE /playlists/:id/rounds/:order/pick", clear_pick)
}

data RoundResponse { playing: Entry?, heard: Int, remaining: Int, pick: Entry? }
RoundResponse is Json { writes_null = true }

fn describe(round: Round, tracks: Tracks) -> RoundResponse {
  RoundResponse {
    playing: round.playing,
    heard: round.heard.size,
    remaining: round.remaining(tracks),
    pick: round.pick(tracks),
  }
}

fn show(caller: SignedIn<Text>, request: Request, id: Str, order: Order) -> RoundResponse {
  database.read(request, state => {
    viewer = access.viewer_for(state, caller.id, id)
    describe(viewer.round(state, order), viewer.tracks(state))
  })
}

fn play_next(caller: SignedIn<Text>, request: Request, id: Str, order: Order) -> Response {
  change_round(caller, request, id, order, (round, tracks) => round.advance(tracks, order))
}

data NewPick is Json { entry: Int }

// The body is read late, so that a stranger gets 404 whatever they send.
fn set_pick(
  caller: SignedIn<Text>,
  request: Request,
  id: Str,
  order: Order,
  sent: http.Later<NewPick>,
) -> Response {
  change_round(caller, request, id, order, (round, tracks) => {
    if not round.set_pick(tracks, sent.read().entry) {
      fail error.conflict(
        "That entry isn't in the list, or has played in this round.",
        code: "cannot_play",
      )
    }
  })
}

fn clear_pick(caller: SignedIn<Text>, request: Request, id: Str, order: Order) -> Response {
  change_round(caller, request, id, order, (round, _) => round.clear_pick())
}

// Saves a change to the caller's round, and replies with their place.
fn change_round(
  caller: SignedIn<Text>,
  request: Request,
  id: Str,
  order: Order,
  change: fn(edit Round, Tracks) fails error.Error,
) -> Response {
  // A repeated idempotency key gets its first reply, without the check in the change.
  _ = access.viewer_for(database.state(), caller.id, id)

  database.write(request, caller, (state, tx) => {
    viewer = access.viewer_for(state, tx.user_id, id)
    tracks = viewer.tracks(state)
    var round = viewer.round(state, order)
    change(edit round, tracks)
    viewer.save_round(edit state, order, round)
    http.json_of(200, describe(round, tracks))
  })
}

fn start_again(caller: SignedIn<Text>, request: Request, id: Str, order: Order) -> Response {
  database.write(request, caller, (state, tx) => {
    access.viewer_for(state, tx.user_id, id).save_round(edit state, order, Round())
    http.empty(204)
  })
}
