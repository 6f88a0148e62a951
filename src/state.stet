// The stored data, and the rules that every change to it follows.
import url
import server/saved_state { Tx }
import server/store
import ./access { Role }
import ./geometry { Rect }
import ./queue { Queue }
import ./tiling { Grid }

// The server never fetches this. It's passed on to workers, whose tools may open it.
pub type PictureUrl = Text
  where it.size <= 2_000 and is_web_address(it), "must be an http or https URL"

pub fn is_web_address(text: Str) -> Bool {
  parts = url.parse(text) else return false
  scheme = parts.normalized_scheme() else return false
  (scheme == "http" or scheme == "https") and parts.raw_host is some(host) and not host.is_empty()
}

pub data Picture { url: Text, grid: Grid }

pub data PictureIndexes { url: store.Index<Text> }

pub PictureIndexes is store.Indexes<Text, Picture> {
  fn add_keys(edit self, _id: Text, picture: Picture) { @url.add_unique(picture.url) }
}

// What one labeler drew in one tile, in the whole picture's pixels.
pub data Report { rects: List<Rect> }

pub type State {
  pub pictures: store.Table<Text, Picture, store.InMemory, PictureIndexes> = store.Table(),
  pub tile_jobs: Queue = store.Table(),  // the tiles that still need a labeler

  // By picture, tile and labeler. Nothing records which of a tile's reports came first.
  pub reports: store.Table<(Text, Int, Text), Report, store.OnDisk> = store.Table(),
}

pub State is store.Tables

pub const database = saved_state.Database<State>.new()

pub State is saved_state.Stored {
  keeps_members = true

  fn rules(before: State, after: State, edit tx: Tx) {
    // A new table won't compile until it's listed here.
    State { pictures, tile_jobs: _, reports } = after

    by_manager = pictures.all_changes(before.pictures, (_, _, _) => tx.role == Role.manager.rank)
    tx.guard_rule("only a manager adds or removes a picture", by_manager)

    by_holder = reports.all_changes(before.reports, ((id, tile, labeler), old_report, _) => {
      is_held = before.tile_jobs.get((id, tile)) is some(job) and job.is_held_by(labeler)
      old_report is none and is_held and labeler == tx.user_id and tx.role == Role.labeler.rank
    })

    tx.guard_rule("a report is made once, by a labeler who holds its tile", by_holder)
  }
}
