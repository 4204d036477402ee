// `pack --remove`, which removes a recording once all of it is packed and on the disk.
part of main

// Why `--remove` left the recording. Unless it's `unfinished`, the packed file was saved.
type Left = unfinished | in_use | changed | not_removed(io.Error)

Left is Shown {
  fn text(self) -> LogLine {
    match self {
      :unfinished => "the recording wasn't removed or packed, since it grew or was open for writing"
      :in_use => "the recording wasn't removed, since it was open for writing and may be unfinished"
      :changed => "the recording wasn't removed, since it changed while it was being packed"
      :not_removed(error) => "the recording is packed, but its removal failed: {error}"
    }
  }
}

fn pack_and_remove(path: Path?, output: Path?, force: Bool, options: PackOptions) {
  // Nothing goes until the packed file is saved, and the recording has then passed its checks.
  claim before io.remove(removed, _) {
    io.open(removed) returned _ and pack_only_copy returned _ and after pack_only_copy returned _ {
      is_in_use returned false
        and not (is_in_use returned true or is_in_use failed)
        and last is_all_packed returned true
    }
  }

  claim before pack_only_copy(_, _, _, _, _, _) { is_in_use returned false }
  claim before is_all_packed(_, size, _) { pack_only_copy returned size }
  claim if succeeds { io.remove returned _ }

  name = path else fail Refusal.no_name
  packed = output else fail Refusal.not_saved
  recording = file_behind(name) else fail Refusal.no_name
  target = file_behind(packed) else fail Refusal.not_saved
  check_apart(name, packed)
  file = io.open(name)
  before = file_details.metadata_of(file)

  // A recorder that writes through a mapping may finish meanwhile, and leave no other trace.
  if is_in_use(recording) { fail Refusal.in_use }
  size = pack_only_copy(file, recording, before.size, target, force, options)

  // In this order, a recorder that's just finishing can't slip between the two checks.
  if is_in_use(recording) { fail Left.in_use }
  if not is_all_packed(before, size, file_details.metadata(name, follow: true)) {
    fail Left.changed
  }

  io.remove(name) catch error { fail Left.not_removed(error) }
}

// Returns how many bytes it packed, once the packed file and its name are on the disk.
fn pack_only_copy(
  file: io.File,
  recording: Path,
  first_size: Size,
  target: Path,
  force: Bool,
  options: PackOptions,
) -> Size {
  claim if succeeds { file_changes.save_many returned _ }

  crew.with_threads(() => {
    var size: Size = 0
    save_exclusively(target, force, write => {
      var feed = InputFeed.of_file(file)
      size = pack_feed(edit feed, options, write)
      if is_unfinished(file, recording, first_size) { fail Left.unfinished }
    })

    size
  })
}

// The system can't always tell, as on a network disk. Then only a change gives a recorder away.
fn is_in_use(path: Path) -> Bool { io.is_open_for_writing(path) is some(true) }

// Whether a recorder is still writing the file that was opened, so that nothing should be saved.
//
// `is_in_use` alone won't do, as it goes by the name. If another file has taken that, the packed
// file may be all that's left of this one, so it has to be saved even if the new one is in use.
fn is_unfinished(file: io.File, name: Path, first_size: Size) -> Bool {
  // In this order, a recorder that's just finishing can't slip between the two checks.
  is_open = is_in_use(name) and io.stat(name) is some(now) and now.is_same_file(file.stat())
  is_open or file.size() > first_size
}

// Whether the file that has the name `now` is the one that was opened, untouched since then, and
// holds just the `size` bytes that were packed.
fn is_all_packed(before: unix.Metadata, size: Size, now: unix.Metadata?) -> Bool {
  after = now else return false
  after.kind == :file
    and after.size == size
    and before.size == size
    and (after.device, after.inode) == (before.device, before.inode)
    and (after.modified, after.changed) == (before.modified, before.changed)
}

// Follows any links, to a name that may be free. Returns none for a pipe or a device, and for a
// link such as /dev/stdout, which can't be followed even if its stream is redirected to a file.
fn file_behind(path: Path) -> Path? {
  if io.stat(path)?.kind is not none | some(:file | :folder) { return none }
  target = file_details.resolve_link(path) catch io.Error { reason: :denied, .. } { return none }
  if io.stat_no_follow(target)?.kind == :link { none } else { target }
}
