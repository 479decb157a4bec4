// What a lesson amounts to, however it was split into pieces. This exists only in proofs.
import ./document { Edit }
import ./recorder { Piece }

// `instant` is the number of samples that come before the edit.
pub spec data TimedEdit { instant: Int, change: Edit }

pub spec data Timeline { samples: List<i16>, edits: List<TimedEdit> }

pub spec fn empty() -> Timeline { Timeline { samples: [], edits: [] } }

// What a piece means in a lesson file, where an edit happens after all the sound before it.
pub spec fn Timeline.followed_by(self, piece: Piece) -> Timeline {
  match piece {
    :sound(samples) => Timeline { samples: @samples + samples, edits: @edits }
    :change(change) => Timeline {
      samples: @samples,
      edits: @edits + [TimedEdit { instant: @samples.size, change }],
    }
  }
}

pub spec fn Timeline.only_adds_edits_to(self, earlier: Timeline) -> Bool {
  @samples == earlier.samples and earlier.edits.is_prefix_of(@edits)
}

// The text that these edits make, starting from nothing.
pub spec fn text_after(edits: [TimedEdit]) -> [Char] {
  last = edits.last() else return []
  document.edited(text_after(edits[..edits.size - 1]), last.change)
}

// Whether it's what is left of `whole` when all the sound and all the edits after an instant go.
pub spec fn Timeline.is_cut_from(self, whole: Timeline, instant: Int) -> Bool {
  @samples.size == instant
    and @samples.is_prefix_of(whole.samples)
    and @has_edits_until(whole, instant)
}

// Whether it has just the edits that `whole` has up to an instant. An edit at that very instant
// came before the sample there, so it's one of them.
pub spec fn Timeline.has_edits_until(self, whole: Timeline, instant: Int) -> Bool {
  @edits.is_prefix_of(whole.edits)
    and every number, each in whole.edits { (number < @edits.size) == (each.instant <= instant) }
}
