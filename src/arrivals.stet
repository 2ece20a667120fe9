// Notices a name that comes and goes before it's listed. It may have been a hard link to any note,
// and an event doesn't say which file it's about, so that note may have changed unseen.
import unix
import ./names

// Vim makes an empty file of this name at each save, and removes it.
const vim_probe = "4913"

pub type Arrivals {
  // The names that have got a file or a folder since they were last listed. One stays here after a
  // move, since that may be half of a swap.
  unlisted: Set<Text> = Set(),
  open_moves: Set<Int> = Set(),  // The moves from those, until they reach a name that's searched.
  has_lost_one: Bool = false,
}

pub fn Arrivals.new() -> Arrivals { Arrivals {} }

pub fn Arrivals.record(edit self, path: Str, event: unix.Change) {
  is_probe = event.name == vim_probe.bytes and not event.is_folder
  match event.kind {
    :created if not is_probe => _ = @unlisted.add(path)
    :written if is_probe => _ = @unlisted.add(path)
    :moved_away if @unlisted.has(path) => _ = @open_moves.add(event.move_id)
    :moved_here => {
      _ = @open_moves.swap_remove(event.move_id)
      if not @unlisted.add(path) { @has_lost_one = true }
    }
    :removed if @unlisted.has(path) => @has_lost_one = true
    else => {}
  }
}

// Call this when what was in these folders may no longer be there.
pub fn Arrivals.lose_track(edit self, folders: Set<Text>) {
  if @unlisted.any(path => names.is_below(path, folders)) { @has_lost_one = true }
}

// Call this after a listing, with all that has been touched since it began. Anywhere else, the
// listing saw what had arrived.
pub fn Arrivals.confirm(edit self, touched: Set<Text>) {
  @unlisted.retain(path => names.is_within(path, touched))
}

// Returns whether one has been lost since the last call.
pub fn Arrivals.take_loss(edit self) -> Bool {
  has_left = not replace(edit @open_moves, Set()).is_empty()
  replace(edit @has_lost_one, false) or has_left
}
