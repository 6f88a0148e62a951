// Proves that matching gives the same result whichever labeler reports first: two reports are saved
// alike in either order, and the same saved reports give the same spots. Nothing calls this code.
import ./geometry { Box }
import ./labeling
import ./matcher
import ./matching { Matching }
import ./state { State }

pub data Sent { labeler: Text, id: Text, tile: Int, boxes: List<Box>, region: Box? }

fn accepts(edit state: State, sent: Sent) -> Bool {
  Sent { labeler, id, tile, boxes, region } = sent
  _ = labeling.accept_report(edit state, labeler, id, tile, boxes, region) catch _ { return false }
  true
}

pub spec fn have_same_reports(ours: State, theirs: State, id: Str) -> Bool {
  ours.pictures.row(id) == theirs.pictures.row(id) and every tile: Int, labeler: Text {
    ours.reports.row((id, tile, labeler)) == theirs.reports.row((id, tile, labeler))
  }
}

pub fn either_order_saves_the_same(edit ours: State, a: Sent, b: Sent, id: Str) -> ProofOnly<Bool>
    fails nothing {
  claim result

  var theirs = copy ours
  a_first = accepts(edit ours, a) and accepts(edit ours, b)

  // allow(lost-edit): the second state is only there to compare with.
  b_first = accepts(edit theirs, b) and accepts(edit theirs, a)
  proof_only(a_first == b_first and if a_first { have_same_reports(ours, theirs, id) })
}

pub proof fn same_reports_give_same_spots(
  ours: State,
  theirs: State,
  id: Text,
  our_matching: Matching,
  their_matching: Matching,
) {
  require have_same_reports(ours, theirs, id)
  require matcher.is_matching_of(ours, id, our_matching),
    matcher.is_matching_of(theirs, id, their_matching)
  claim our_matching.spots == their_matching.spots

  prove every tile, pair in our_matching.tiles { identical(pair, their_matching.tiles[tile]) } by {
    prove ours.has_report(id, tile, pair.first.labeler)
      and ours.has_report(id, tile, pair.second.labeler)
  }
}
