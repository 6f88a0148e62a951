// The stored data. rules.stet has the rules for changing it, and validity.stet what's always true
// of it.
part rules, validity

import url
import server/saved_state { Tx }
import server/store
import ./access { Role }
import ./geometry { Rect }
import ./grading { Tally }
import ./marks { MarkId }
import ./queue { Job, Queue, labelers_per_tile }
import ./spots { Spot }
import ./standing { SetAside }
import ./tiling { Grid }

// The server never fetches this. It's passed on to workers, whose tools may open it.
pub type PictureUrl = Text
  where it.size <= 2_000 and is_web_address(it), "must be an http or https URL"

pub fn is_web_address(text: Str) -> Bool {
  parts = url.parse(text) else return false
  scheme = parts.normalized_scheme() else return false
  (scheme == "http" or scheme == "https") and parts.raw_host is some(host) and not host.is_empty()
}

pub data Picture {
  url: Text,
  grid: Grid,
  is_matched: Bool = false,
  is_paused: Bool = false,
  rejected: List<Text> = [],  // the labelers whose reports were rejected, which only grows
}

pub data PictureIndexes { url: store.Index<Text> }

pub PictureIndexes is store.Indexes<Text, Picture> {
  fn add_keys(edit self, _id: Text, picture: Picture) { @url.add_unique(picture.url) }
}

pub type Pictures = store.Table<Text, Picture, store.InMemory, PictureIndexes>

// These take just the table, so that code which is editing a queue of the same State can call them.
pub fn is_matched(pictures: Pictures, id: Str) -> Bool { pictures.get(id)?.is_matched == true }

pub fn is_paused(pictures: Pictures, id: Str) -> Bool { pictures.get(id)?.is_paused == true }

pub fn has_rejection(pictures: Pictures, id: Str) -> Bool {
  pictures.get(id) is some(picture) and not picture.rejected.is_empty()
}

pub fn is_rejected(pictures: Pictures, id: Str, labeler: Str) -> Bool {
  pictures.get(id) is some(picture) and picture.rejected.has(labeler)
}

// What one labeler drew in one tile, in the whole picture's pixels.
pub data Report { rects: List<Rect> }

// A picture's id, the number of one of its tiles, and a labeler's id.
pub type ReportKey = (Text, Int, Text)

pub data ReportIndexes { labeler_and_picture: store.Index<(Text, Text)> }

pub ReportIndexes is store.Indexes<ReportKey, Report> {
  fn add_keys(edit self, key: ReportKey, _report: Report) {
    @labeler_and_picture.add((key.2, key.0))
  }
}

pub type State {
  pub pictures: Pictures = store.Table(),
  pub tile_jobs: Queue = store.Table(),  // the tiles that still need a labeler

  // Nothing records which of a tile's reports came first.
  pub reports: store.Table<ReportKey, Report, store.OnDisk, ReportIndexes> = store.Table(),

  // By picture and number. A picture's spots are all added in one change, and a rejection removes
  // them all.
  pub spots: store.Table<(Text, Int), Spot, store.OnDisk> = store.Table(),
  pub dispute_jobs: Queue = store.Table(),                // the spots that still need a reviewer
  pub tallies: store.Table<Text, Tally> = store.Table(),  // by labeler

  // By picture, the verdicts of its last matching, from a rejection until it's matched again.
  pub set_aside: store.Table<Text, List<SetAside>, store.OnDisk> = store.Table(),
}

pub State is store.Tables { set_aside as "rulings" }

pub fn State.labelers_of(self, id: Str, tile: Int) -> List<Text> {
  claim every labeler: Text { result.has(labeler) == @has_report(id, tile, labeler) }

  @reports.all().under((id, tile)).keys().map(key => key.2)
}

pub fn State.set_aside_in(self, id: Str) -> List<SetAside> { @set_aside.get(id) else [] }

pub const database = saved_state.Database<State>.new()
