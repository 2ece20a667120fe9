// Finds the notes in a folder, without reading them. It follows no links.
import bytes { Bytes }
import file_details
import io
import tasks
import ./names { NotePath }
import ./versions { Identity, Stamp }

// A note or a folder that a search couldn't look in.
pub data Skipped {
  path: Text,
  reason: Text,
  is_moving: Bool = false,  // So another try may do better.
}

pub Skipped is Bytes

// A note that's moved while it's being looked for may be in neither place when each is looked at.
pub fn moving(path: Str) -> Skipped {
  Skipped { path, reason: "files were moving there during the search", is_moving: true }
}

// What shows that a folder has gained or lost a file. Its times may not, within one tick.
pub data FolderState { stamp: Stamp, entries: List<Text> }

fn state_of(folder: io.Folder) -> FolderState {
  stamp = versions.stamp_of(file_details.metadata_of(folder))
  FolderState { stamp, entries: folder.list_names() }
}

pub data Listing {
  notes: Map<NotePath, Stamp> = Map(),
  hard_linked: Map<Text, Identity> = Map(),  // The notes that have other names too.
  folders: Map<Text, FolderState> = Map(),
  skipped: List<Skipped> = [],
}

// It's no failure for something to have gone since it was named.
fn Listing.record_failure(edit self, path: Str, failure: io.Error) {
  if versions.is_gone(failure) { return }
  @skipped.push(Skipped { path, reason: "{failure.reason}" })
}

// Looks at `path`, which is `name` in `parent`. Returns whether it's a folder to enter.
fn Listing.visit(edit self, parent: io.Folder, name: Str, path: Str) -> Bool {
  note = NotePath.of(path) else return false
  found = file_details.metadata_in(parent, name) catch e {
    @record_failure(path, e)
    return false
  }

  metadata = found else return false
  if metadata.kind is :file {
    stamp = versions.stamp_of(metadata)
    @notes[note] = stamp
    if metadata.links > 1 { @hard_linked[path] = stamp.identity }
  }

  metadata.kind is :folder
}

// Returns the paths of the folders in it.
fn Listing.visit_entries(edit self, folder: io.Folder, path: Str) -> List<Text> {
  var folders = List<Text>()
  state = state_of(folder)
  for name in state.entries {
    below = names.join(path, name)
    if @visit(folder, name, below) { folders.push(below) }
  }

  @folders[path] = state
  folders
}

// Adds whatever is at `path` or below it. It calls `before_listing` for each folder.
pub fn Listing.add_tree(edit self, top: io.Folder, path: Str, before_listing: fn(Str)) {
  if not path.is_empty() and not @visit(top, path, path) { return }

  var folders: List<Text> = [path]
  while folders.pop() is some(folder) {
    before_listing(folder)
    {
      folders += if folder.is_empty() {
        @visit_entries(top, folder)
      } else {
        @visit_entries(top.subfolder(folder), folder)
      }
    } catch e {
      @record_failure(folder, e)
    }
  }
}

// Returns whether a folder that was listed has gained, lost or renamed anything since.
pub fn Listing.has_changed(self, top: io.Folder, folder: Str) -> Bool {
  earlier = @folders.get(folder) else return false
  now = (if folder.is_empty() { state_of(top) } else { state_of(top.subfolder(folder)) }) catch _ {
    return true
  }

  now != earlier
}

// Returns none if it can't be looked at. Reading the note will say why.
pub fn stamp_at(folder: io.Folder, path: Str) -> Stamp? {
  versions.stamp_of(try (file_details.metadata_in(folder, path) catch _ { none }))
}

// Returns the notes that no longer have these stamps.
pub fn changed(top: io.Folder, notes: [(NotePath, Stamp)]) -> List<NotePath> {
  var found = List<NotePath>()
  for neighbors in notes.chunks_by(((path, _)) => names.folder_of(path)) {
    // Opening their folder just once halves the time. It fails for the top, which is open already.
    parent: io.Folder? = top.subfolder(names.folder_of(neighbors[0].0)) catch _ { none }
    for (path, stamp) in neighbors {
      now = match parent {
        some(folder) => stamp_at(folder, names.without_folders(path))
        none => stamp_at(top, path)
      }

      if now != stamp { found.push(path) }
    }
  }

  found
}

// Lists every note, with no events to say what has moved meanwhile.
pub fn list_all(top: io.Folder) -> Listing {
  var listing = Listing {}
  listing.add_tree(top, "", _ => {})

  // A note that's being moved back and forth only shows in a folder's times once the clock ticks.
  now = Clock.now()
  if listing.folders.any((_, state) => state.stamp.is_fresh(now)) {
    _ = tasks.sleep(versions.usual_tick)
  }

  for folder in listing.folders.keys() {
    if listing.has_changed(top, folder) { listing.skipped.push(moving(folder)) }
  }

  listing
}
