// Knows an upload that has been merged before.
//
// The merge skips the steps that a sender has already taken, but that isn't enough. What friends do
// in between can change how an upload is read, and then a retry could remove another appearance.
import xxh
import server/store
import ./inference { Song }
import ./merge { Outcome, Upload }
import ./tracks { Changes, Tracks }

const max_receipts = 100

pub fn digest_of(songs: [Song]) -> u64 {
  var digest: u64 = 0
  for song in songs { digest = xxh.xxh64(song, digest) }
  digest
}

data Receipt { base: Int, digest: u64 }

// One member's latest uploads to one playlist, oldest first.
pub type Receipts { latest: List<Receipt> = [] }
pub Receipts is store.Row

pub fn Receipts.new() -> Receipts { Receipts {} }

spec fn Receipts.knows(self, base: Int, digest: u64) -> Bool {
  any receipt in @latest { receipt.base == base and receipt.digest == digest }
}

spec fn Receipts.predate(self, version: Int) -> Bool {
  every receipt in @latest { receipt.base < version }
}

// Merges the upload, unless it's a retry. `digest` is that of its songs.
pub fn Receipts.merge_once(edit self, edit tracks: Tracks, upload: Upload, digest: u64) -> Outcome {
  require tracks.has_version(upload.base)

  // A retry does nothing, and anything else is merged.
  claim if (old self).knows(upload.base, digest) {
    identical(tracks, old tracks) and result.changes == Changes {} and result.conflicts.is_empty()
  } else {
    merge.merge.calls.size == 1
      and any merge.merge(_, merged) returned outcome { merged == upload and outcome == result }
  }

  // Unless the sender gets their own version back, the next one will be known for a retry.
  claim tracks.version == upload.base or @knows(upload.base, digest)

  // No other upload will be.
  claim every receipt in @latest {
    (old @latest).has(receipt) or receipt == Receipt { base: upload.base, digest }
  }

  // No receipt is ever for the latest version, so an upload of that is never taken for a retry.
  claim if (old tracks).is_valid() and (old self).predate(old tracks.version) {
    @predate(tracks.version)
  }

  claim identical(tracks.pinned, old tracks.pinned)

  receipt = Receipt { base: upload.base, digest }
  if @latest.has(receipt) { return Outcome { changes: Changes {}, conflicts: [] } }
  outcome = merge.merge(edit tracks, upload)

  // A player that's given the same version back may mean it when it sends the same list again, as
  // when the host has lifted a pin.
  if tracks.version != upload.base {
    if @latest.size >= max_receipts { @latest.remove(0) }
    @latest.push(receipt)
  }

  outcome
}
