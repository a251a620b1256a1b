// The limit that --max-patches sets, and the advice for a model that's over it.
import ./network { Trace }

// `segment_count` is given if the listed segments alone are too many.
pub data TooManyPatches { limit: Int, segment_count: Int? = none }

pub fn TooManyPatches.message(self) -> Text {
  excess = "there would be more than {@limit} patches"
  count = @segment_count else return "{excess}; raise patch_length_km or --max-patches"
  "the traces have {count} segments, so {excess}; list fewer points or raise --max-patches"
}

// Each segment needs a patch, however long the patches are.
pub fn check_segments(traces: [Trace], limit: Int) {
  segment_count = traces.sum(each => each.size - 1)
  if segment_count > limit { fail TooManyPatches { limit, segment_count } }
}
