// Proves that a labeler learns nothing of what anyone drew. Nothing calls this code.
import error
import server/http { Response }
import ./geometry { Box }
import ./labeling
import ./state { State }

// Every route of a labeler's that reads the State, with its inputs. Add a case for each new one.
pub type Call =
  | claim_tile
  | release_tile
  | report(id: Text, tile: Int, boxes: List<Box>, region: Box?)

type Outcome = replied(Response) | refused(error.Error)

// These two are inline so that the prover follows both runs through them.
inline fn reply_to(edit state: State, labeler: Str, now: Moment, call: Call) -> Response {
  match call {
    :claim_tile => labeling.give_tile(edit state, labeler, now)
    :release_tile => labeling.take_back_tile(edit state, labeler)
    :report(id, tile, boxes, region) =>
      labeling.accept_report(edit state, labeler, id, tile, boxes, region)
  }
}

inline fn outcome_of(edit state: State, labeler: Str, now: Moment, call: Call) -> Outcome {
  :replied(reply_to(edit state, labeler, now, call) catch refusal { return :refused(refusal) })
}

// Two states that have the same pictures and the same queue of tiles give a labeler the same reply
// or refusal, whatever their reports, spots, disputes and tallies are. They still have the same
// pictures and queue afterward, so the call hasn't copied anything to where a later one could tell.
pub fn boxes_change_no_reply(
  edit ours: State,
  take other: State,
  labeler: Str,
  now: Moment,
  call: Call,
) -> ProofOnly<Bool> fails nothing {
  claim result

  var theirs = State { ..other, pictures: copy ours.pictures, tile_jobs: copy ours.tile_jobs }
  our_outcome = outcome_of(edit ours, labeler, now, call)

  // allow(lost-edit): the second state is only there to compare with.
  their_outcome = outcome_of(edit theirs, labeler, now, call)
  proof_only(
    identical(our_outcome, their_outcome)
      and identical(ours.pictures, theirs.pictures)
      and identical(ours.tile_jobs, theirs.tile_jobs)
  )
}
