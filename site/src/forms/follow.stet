// A record can change while its form is open, by another tab or by a toast's Undo. A form saves all
// of its fields, so each one follows the record, or it would put back what was there before. These
// views draw nothing.
import ../rules/merging { merge_picks }

// The field follows `saved` unless the person has changed it.
pub view Follow<T: Equal + Copy + Owned>(edit field: T, saved: T) {
  var was: T = saved

  task follow {
    restart on saved

    if @field == @was { @field = saved }
    @was = saved
  }
}

// The same for each item of a list.
pub view FollowPicks<T: Equal + Copy + Owned>(edit picks: List<T>, saved: List<T>) {
  var was = saved

  task follow {
    restart on saved

    @picks = merge_picks(@picks, @was, saved)
    @was = saved
  }
}
