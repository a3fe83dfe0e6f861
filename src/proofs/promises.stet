// The lemmas that lead from a merge's claims to whole lists.
part of promises

// A list is known once its entries and their order are.
proof fn order_decides_list(tracks: Tracks, ids: [Int], songs: [Song]) {
  require tracks.is_valid(), ids.size == songs.size
  require every id in ids {
    any slot in tracks.slots { holds(slot, id) }
  }

  require every j in 0..ids.size {
    every i in 0..j { tracks.precedes(ids[i], ids[j]) }
  }

  require every entry: Entry {
    if tracks.lists(entry) {
      any at in 0..ids.size { ids[at] == entry.id and songs[at] == entry.song }
    }
  }

  claim tracks.today().map(entry => entry.song) == songs

  today = tracks.today()
  tracks.today_is_in_order()
  prove every entry in today { tracks.lists(entry) }
  same_members_sorted(today.map(entry => entry.id), ids, (a, b) => tracks.precedes(a, b))
}

// Each lost appearance is one that no step names. If there is one, the song isn't added, so each of
// its uploaded appearances accounts for another fetched one.
proof fn loses_no_more(
  before: [Entry],
  after: Tracks,
  fetched: [Entry],
  songs: [Song],
  steps: [Step],
  song: Song,
) {
  require before.all_distinct(entry => entry.id)
  require spells(steps, fetched.map(entry => entry.song), songs), is_orderly(steps)
  require is_thrifty(steps, fetched.map(entry => entry.song))
  require every entry in before {
    if not after.lists(entry) {
      any at in 0..fetched.size { fetched[at] == entry and not names(steps, at) }
    }
  }

  claim before.count(entry => entry.song == song and not after.lists(entry))
    <= max(fetched.count(entry => entry.song == song) - songs.count_of(song), 0)

  places = range_list(0, fetched.size)
  dropped = places.filter(at => fetched[at].song == song and not names(steps, at))
  named = places.filter(at => fetched[at].song == song and names(steps, at))
  prove dropped.size + named.size == fetched.count(entry => entry.song == song)

  lost = before.filter(entry => entry.song == song and not after.lists(entry))
  prove every entry in lost {
    any at in dropped { fetched[at] == entry }
  }

  prove every entry in lost { dropped.map(at => fetched[at].id).has(entry.id) }
  pigeonhole(lost, entry => entry.id, dropped.map(at => fetched[at].id))

  if dropped.size > 0 {
    prove not steps.has(:add(song))
    sent = range_list(0, songs.size).filter(at => songs[at] == song)
    prove sent.size == songs.count_of(song)
    prove every at in 0..songs.size {
      from = source_of(steps, at)
      if songs[at] == song {
        0 <= from < fetched.size and fetched[from].song == song and names(steps, from)
      }
    }

    prove every from in 0..fetched.size {
      if fetched[from].song == song and names(steps, from) {
        places[from] == from and named.has(from)
      }
    }

    prove every at in sent { 0 <= at < songs.size and songs[at] == song }
    prove sent.all_distinct(at => source_of(steps, at))
    pigeonhole(sent, at => source_of(steps, at), named)
  }
}

spec fn source_of(steps: [Step], at: Int) -> Int {
  if steps.get(at) is some(:keep(from) | :move(from)) { from } else { -1 }
}
