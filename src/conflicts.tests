import ./drags { drags_of }
import ./inference { Step }
import ./letters { after_undo, outcome_of, send, songs, spelled, tracks_of }
import ./merge
import ./tracks { Changes }

fn conflicts_of(edit tracks: Tracks, base: Int, bo: Str) -> List<Conflict> {
  outcome_of(edit tracks, "bo", base, bo).conflicts
}

// Ann and Bo both fetch "abcdef", and Ann's upload arrives first.
fn between(ann: Str, bo: Str) -> List<Conflict> {
  var tracks = tracks_of("abcdef")
  send(edit tracks, "ann", 1, ann)
  conflicts_of(edit tracks, 1, bo)
}

const c = Entry { id: 3, song: "c" }

fn with_ann(kind: Kind, found_at: Size?, wanted_at: Size?) -> Conflict {
  Conflict { kind, entry: c, crossed: none, rival: "ann", found_at, wanted_at }
}

test "a move contradicts another move or a removal of the same entry" {
  expect between("cabdef", "abdefc") == [with_ann(:moved_twice, 0, 5)]
  expect between("abdef", "abdefc") == [with_ann(:moved_after_removal, none, 5)]
  expect between("abdefc", "abdef") == [with_ann(:removed_after_move, 5, none)]
}

test "putting each of two entries after the other is a contradiction" {
  crossed = Entry { id: 6, song: "f" }
  expect between("abcfde", "abdefc") == [Conflict { ..with_ann(:crossed, 2, 5), crossed }]
}

test "moves that together give an order that neither friend wanted are a contradiction" {
  expect between("bcadef", "adbcef").map(it => it.kind) == [:crossed]
}

test "changes that agree, or have nothing to do with each other, aren't reported" {
  expect between("cabdef", "cabdef").is_empty()
  expect between("abdef", "abdef").is_empty()
  expect between("bcadef", "abcfde").is_empty()
  expect between("bcdefa", "acdefb").is_empty()
  expect between("bcdaef", "dabcef").is_empty()
  expect between("fedcba", "abcxdef").is_empty()
}

test "a friend who agreed with an order is the rival of whoever then contradicts it" {
  var tracks = tracks_of("abcd")
  send(edit tracks, "bo", 1, "dbca")
  expect send(edit tracks, "cy", 1, "dca") == Changes { removed: 1 }
  expect rivalries_of(edit tracks, 1, "bca") == ["removed_after_move cy"]
}

test "undoing a move that one has seen isn't a contradiction" {
  var tracks = tracks_of("abcd")
  send(edit tracks, "ann", 1, "dabc")
  expect conflicts_of(edit tracks, 2, "abcd").is_empty()
}

test "moving different appearances of a song isn't a contradiction" {
  var tracks = tracks_of("abcdefa")
  send(edit tracks, "ann", 1, "bcadefa")
  expect conflicts_of(edit tracks, 1, "abcdaef").is_empty() and spelled(tracks) == "bcadaef"
}

test "a change that a pin stopped is reported" {
  var tracks = tracks_of("abc")
  expect tracks.set_pinned(1, true)
  expect conflicts_of(edit tracks, 1, "bca").map(it => it.kind) == [:moved_pinned]
  expect conflicts_of(edit tracks, 1, "bc").map(it => it.kind) == [:removed_pinned]
}

// What dragging the same `count` tracks of "abcdef" up and down can give, in both orders.
fn opposite_drags(count: Size) -> List<(Text, Text)> {
  all = drags_of("abcdef", count)
  all.flat_map(one => {
    others = all.filter(it => it.from == one.from and (it.to < it.from) != (one.to < one.from))
    others.map(other => (one.word, other.word))
  })
}

test "dragging the same tracks in opposite directions is reported, however it's inferred" {
  for (ann, bo) in opposite_drags(each(1, 2)) { expect not between(ann, bo).is_empty() }
}

// What one drag at most can make of "abcdef".
const near_words = Set.of(drags_of("abcdef").map(drag => drag.word) + ["abcdef"])

// Sends each of these from the same version. Returns how the last was read, and whether the host
// hears of Bo and Cy.
fn send_all(uploads: [(Str, Str)]) -> (List<Step>, Bool) {
  var tracks = tracks_of("abcdef"), steps = List<Step>(), is_told = false
  for (sender, word) in uploads {
    upload = merge.interpret(tracks, sender, 1, songs(word))
    if merge.merge(edit tracks, upload).conflicts.any(it => it.rival != sender) { is_told = true }
    steps = upload.steps
  }

  (steps, is_told)
}

test "a move that contradicts a friend's is reported, whatever its sender had moved before" {
  for cys in near_words {
    var alone = tracks_of("abcdef")
    send(edit alone, "cy", 1, cys)
    for second in near_words {
      for first in near_words {
        by_cy = ("cy", cys[..])
        by_bo = ("bo", first[..])
        for (earlier, later) in [(by_cy, by_bo), (by_bo, by_cy)] {
          // Where two neighbors change places, Bo's first drag decides which one he has moved.
          (steps, is_told) = send_all([earlier, later, ("bo", second)])
          var tracks = copy alone
          upload = merge.Upload { sender: "bo", base: 1, steps }
          expect is_told or merge.merge(edit tracks, upload).conflicts.is_empty()
        }
      }
    }
  }
}

test "a drag the opposite way to a friend's is reported, whatever its sender had moved before" {
  for (cys, bos) in opposite_drags(1) {
    for first in near_words {
      expect send_all([("cy", cys), ("bo", first), ("bo", bos)]).1
      expect send_all([("bo", first), ("cy", cys), ("bo", bos)]).1
    }
  }
}

test "a friend's move only crosses an entry in the place where they saw it" {
  (cys_base, cys, rivals) = each((1, "bacdef", "bo"), (2, "dbacef", "bo cy"))
  var tracks = tracks_of("abcdef")
  send(edit tracks, "bo", 1, "dabcef")
  send(edit tracks, "cy", cys_base, cys)
  expect conflicts_of(edit tracks, 1, "abdcef").filter_map(it => it.rival).join(" ") == rivals
}

test "a song that the sender has added meets a friend's move as if they had fetched it" {
  for cys in near_words {
    var tracks = tracks_of("abdef")
    send(edit tracks, "bo", 1, "abcdef")
    send(edit tracks, "cy", 2, cys)

    // From version 2, a drag by one place could be read as moving the neighbor.
    for word in ["cabdef", "abdecf", "abdefc"] {
      var missed = copy tracks, fetched = copy tracks
      expect conflicts_of(edit missed, 1, word) == conflicts_of(edit fetched, 2, word)
      expect missed.entries() == fetched.entries()
    }
  }
}

test "a song that the sender has added hides no contradiction between the tracks beside it" {
  var tracks = tracks_of("abcdef")
  send(edit tracks, "ann", 1, "abcfde")
  send(edit tracks, "bo", 1, "abcxdef")
  expect conflicts_of(edit tracks, 1, "abxdefyc").map(it => (it.kind, it.rival))
    == [(:crossed, "ann")]
}

fn rivalries_of(edit tracks: Tracks, base: Int, bo: Str) -> List<Text> {
  conflicts_of(edit tracks, base, bo).map(it => "{it.kind.name} {it.rival else "pin"}")
}

test "an undo's moves and removals meet the usual conflicts" {
  (cys, base, bo, line) = each(
    ("cabdef", 1, "abdefc", "moved_twice ann"),
    ("cabdef", 2, "abdefc", "moved_twice ann"),
    ("cabdef", 1, "abdef", "removed_after_move ann"),
    ("bcdefa", 1, "dabcef", "crossed ann"),
    ("abcdefx", 2, "xabcdef", "moved_after_removal ann"),
  )

  var tracks = after_undo("abcdef", cys, sender: "cy")
  expect rivalries_of(edit tracks, base, bo) == [line]
}

test "a move that an undo has made too changes nothing, and its sender can be the undoer's rival" {
  var tracks = tracks_of("abcdef")
  send(edit tracks, "cy", 1, "cabdef")
  _ = tracks.undo(2, "bo")
  expect send(edit tracks, "di", 2, "abcdef") == Changes {}
  expect rivalries_of(edit tracks, 2, "abdefc") == ["moved_twice di"]
}

test "a restored entry can be moved or removed from an old version, with no conflict" {
  var tracks = after_undo("abcdef", "abdef", sender: "cy")
  word = each("abdefc", "abdef", "abfcde")
  expect conflicts_of(edit tracks, 1, word).is_empty() and spelled(tracks) == word
}

test "a move from before an entry was removed and restored still counts, as does a repeat of it" {
  var tracks = tracks_of("abcdef")
  for sender in each(["cy", "di"], ["bo", "cy"]) { send(edit tracks, sender, 1, "cabdef") }
  send(edit tracks, "di", 2, "abdef")
  expect tracks.undo(3, "ann").changes.added == 1
  expect rivalries_of(edit tracks, 1, "abdefc") == ["moved_twice cy"]
}
