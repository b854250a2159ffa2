// What a watch remembers of one boot. It needs nothing for each record, since a boot's records all
// become readable at once.
import ./boot { Boot }

pub data Followed {
  row: Boot,  // As the watch last took it in. Its records are expanded with this build.
  stage: Stage,
  first_sequence: Int,  // The lowest among the watch's records.
  selected: Int = 0,
  searched: Int = 0,  // Those of the selected that the conditions could look into.
  has_shown: Bool = false,
}

pub fn Followed.unsearchable(self) -> Int {
  match @stage {
    :unchosen => 0
    :waiting | :readable => @selected - @searched
    :disputed => @selected
  }
}

// What READ makes of a boot's records. `build=` leaves a boot `unchosen` until it's announced, and
// again once it's disputed. No boot comes back to any other stage.
pub type Stage = unchosen | waiting | readable | disputed

pub type Visit = skip | first | again

// What to do about a record that was last looked at in the `earlier` stage. One that's new counts
// as having been unchosen.
pub table visit(earlier: Stage, now: Stage) -> Visit {
  _         | :unchosen => :skip
  :unchosen | _         => :first
  :waiting  | :readable => :again
  _         | _         => :skip
}
