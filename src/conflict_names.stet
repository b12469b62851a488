// Names the conflict copies, as in "report (conflict from laptop).txt".
import ./paths { Layout, max_name_bytes, max_path_bytes }

// It goes in file names, so it leaves out the characters that some file systems refuse.
pub type DeviceName = Text
  where it.size <= 64 and paths.is_name(it) and it.bytes.all(byte => not `:*?"<>|`.bytes.has(byte)),
    "must be a valid file name of up to 64 bytes"

const max_extension_bytes = 16

// Room for the number that tells copies apart. It's set aside even for the first, so that all of a
// long name's copies are cut at the same place and share one count.
const number_bytes = 8

pub type Namer {
  device: DeviceName,
  in_use: List<Layout>,  // A new name avoids every path in these.
  given: Set<Text> = Set(),
  counts: Map<(Text, Text), Int> = Map(),  // The last number tried, by the text on either side.
  folders: Map<Text, Text> = Map(),        // The new name of each folder that has been moved aside.
}

pub fn Namer.new(device: DeviceName, take in_use: List<Layout>) -> Namer {
  Namer { device, in_use }
}

// Returns a new path for the file at `path`. `obstacle` is the start of it that can't be used: the
// whole path, or one of its folders, whose files then stay together.
pub fn Namer.path_for(edit self, path: Str, obstacle: Str) -> Text {
  beside = if obstacle == path {
    @new_file_name(path)
  } else {
    @folder_name(obstacle) + path[obstacle.size..]
  }

  // There's always room at the top of the folder.
  if beside.size <= max_path_bytes { beside } else { @new_file_name(paths.split_name(path).1) }
}

fn Namer.folder_name(edit self, folder: Str) -> Text {
  if @folders.get(folder) is some(known) { return known }
  (parent, name) = paths.split_name(folder)
  renamed = @new_name(parent, name, "")
  @folders[folder] = renamed
  renamed
}

// The extension stays at the end, so that the copy still opens in the same program.
fn Namer.new_file_name(edit self, path: Str) -> Text {
  (parent, name) = paths.split_name(path)
  if name.find_last('.') is some(dot) and dot > 0 and name.size - dot <= max_extension_bytes {
    return @new_name(parent, name[..dot], name[dot..])
  }

  @new_name(parent, name, "")
}

fn Namer.new_name(edit self, parent: Str, stem: Str, extension: Str) -> Text {
  label = " (conflict from {@device}"
  room = max_name_bytes - label.size - number_bytes - ")".size - extension.size
  (start, end) = ("{parent}{stem.first_bytes(room)}{label}", "){extension}")
  edit count = @counts.get_or_insert((start, end), 0)
  loop {
    count += 1
    candidate = if count == 1 { "{start}{end}" } else { "{start} {count}{end}" }

    // A file that has the name of a parent folder rules out every number, so that isn't tested.
    // The parents are folders on the device, and the merge keeps them.
    is_taken = @in_use.any(layout => layout.obstacle(candidate) == candidate)
    if not is_taken and @given.add(candidate) { return candidate }
  }
}
