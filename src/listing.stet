// Which files make up a checkpoint, and what they look like at one moment.
import codec
import file_details
import glob
import io
import sha256
import system { FileTime }

// Names such as "output/restart.*", relative to a folder. One that names a folder takes in all
// that's below it.
pub data Selection {
  patterns: List<Text>,
  // what `checkpoint` was before an edit, which has to match too
  earlier_patterns: List<Text>? = none,
}

pub data Entry { name: Text, kind: Kind }
pub type Kind = file(Details) | folder(mode: Mode) | link(target: Text)
pub type Mode = Int where 0 <= it <= 0o777

pub data Details {
  size: Int,
  mode: Mode,
  modified: FileTime,
  changed: FileTime,  // unlike `modified`, a program can't set this back
}

// Comparing these is how a write is noticed, so they hold nothing that the disk changes by itself.
claim every a: Details, b: Details {
  if (a.size, a.mode, a.modified, a.changed) == (b.size, b.mode, b.modified, b.changed) { a == b }
}

// Each folder comes before what's in it. Sockets, pipes and devices are left out.
pub data Listing { entries: List<Entry> = [] }

// Whether the pattern and the name agree as far as the shorter one goes.
fn agrees(pattern: Str, name: Str) -> Bool {
  (wanted, parts) = (pattern.split('/').list(), name.split('/').list())
  for index, part in parts.first_items(wanted.size) {
    if not glob.matches_wildcard(wanted[index], part) { return false }
  }

  true
}

// What both this and an earlier setting of `checkpoint` match.
pub fn Selection.shared_with(self, earlier: [Text]) -> Selection {
  Selection {
    patterns: @patterns,
    earlier_patterns: if earlier == @patterns { none } else { copy earlier },
  }
}

fn Selection.has_pattern(self, fits: fn(Str) -> Bool) -> Bool {
  if @earlier_patterns is some(earlier) and not earlier.any(pattern => fits(pattern)) {
    return false
  }

  @patterns.any(pattern => fits(pattern))
}

pub fn Selection.covers(self, name: Str) -> Bool {
  @has_pattern(pattern => agrees(pattern, name) and name.count("/") >= pattern.count("/"))
}

// Whether it covers the name, or could cover something below it.
fn Selection.reaches(self, name: Str) -> Bool { @has_pattern(pattern => agrees(pattern, name)) }

// Whether a pattern is that name, or leads through it, with no wildcard.
pub fn Selection.spells_out(self, name: Str) -> Bool {
  @patterns.any(pattern => "{pattern}/".starts_with("{name}/"))
}

// Lists what it covers.
pub fn Selection.list(self, top: io.Folder) -> Listing {
  var listing = @list_reached(top)
  listing.entries.retain(entry => @covers(entry.name))
  listing
}

// Lists what it covers, and what it could cover something below, such as "output".
pub fn Selection.list_reached(self, top: io.Folder) -> Listing { walk(top, name => @reaches(name)) }

// Lists what it doesn't cover.
pub fn Selection.list_uncovered(self, top: io.Folder, skips_denied: Bool = false) -> Listing {
  walk(top, name => not @covers(name), skips_denied)
}

// The first link that could hide a selected name, since a listing follows none.
pub fn Selection.link_in_the_way(self, top: io.Folder) -> Text? {
  for entry in @list_reached(top).entries {
    :link(target) = entry.kind else continue
    if @covers(entry.name) { continue }
    if destination(entry.name, target) is some(other) and @treats_alike(entry.name, other) {
      continue
    }

    if io.stat(system.any_path("{top.name}/{entry.name}"))?.kind is some(:folder) {
      return entry.name
    }
  }

  none
}

// Whether all that's selected below `link` would be below `other` too, as with latest and step5 in
// "*/restart".
fn Selection.treats_alike(self, link: Str, other: Str) -> Bool {
  other != ""
    and other.count("/") == link.count("/")
    and @patterns.all(pattern => agrees(pattern, other) or not agrees(pattern, link))
}

pub fn all_in(top: io.Folder, skips_denied: Bool = false) -> Listing {
  walk(top, _ => true, skips_denied)
}

// Lists what a copy of these files into `top` would write over, and all that `along_with` covers.
// These have to come with the folders that they're in, as they do from `all_in`.
pub fn Listing.namesakes_in(self, top: io.Folder, along_with: Selection? = none) -> Listing {
  (names, files) = (@names(), Set.of(@files().map(entry => entry.name)))
  var found = walk(top, name => names.has(name) or along_with?.reaches(name) == true)
  found.entries.retain(entry => files.has(entry.name) or along_with?.covers(entry.name) == true)
  found
}

// Lists each name that's wanted, and only looks in a folder that is. `skips_denied` leaves out
// what's in one that this user can't look in, such as lost+found.
fn walk(top: io.Folder, is_wanted: fn(Str) -> Bool, skips_denied: Bool = false) -> Listing {
  var listing = Listing {}
  var folders: List<Text> = [""]
  while folders.pop() is some(folder) {
    children = top.list_names(folder) catch e {
      if can_skip(e, skips_denied) { continue }
      fail e
    }

    for child in children {
      name = if folder == "" { copy child } else { "{folder}/{child}" }
      if not is_wanted(name) { continue }
      found = kind_of(top, name) catch e {
        if can_skip(e, skips_denied) { continue }
        fail e
      }

      kind = found else continue
      if kind is :folder(_) { folders.push(name) }
      listing.entries.push(Entry { name, kind })
    }
  }

  listing
}

// A running simulation may remove anything while it's being listed.
fn can_skip(failure: io.Error, skips_denied: Bool) -> Bool {
  failure.reason is :missing or (skips_denied and failure.reason is :denied)
}

fn kind_of(top: io.Folder, name: Str) -> Kind? {
  found = try file_details.metadata_in(top, name)
  mode = found.mode & 0o777
  match found.kind {
    :file =>
      :file(Details { size: found.size, mode, modified: found.modified, changed: found.changed })
    :folder => :folder(mode)
    :link => :link(system.decode_file_name(file_details.link_target_in(top, name)))
    else => none
  }
}

pub fn Listing.has_files(self) -> Bool { @entries.any(entry => entry.kind is not :folder(_)) }

// Those that aren't folders.
pub fn Listing.files(self) -> List<Entry> { @entries.filter(entry => entry.kind is not :folder(_)) }

pub fn Listing.folders(self) -> List<Text> {
  @entries.filter(entry => entry.kind is :folder(_)).map(entry => entry.name)
}

pub fn Listing.within(self, selection: Selection) -> Listing {
  Listing { entries: @entries.filter(entry => selection.covers(entry.name)) }
}

pub fn Listing.names(self) -> Set<Text> { Set.of(@entries.map(entry => entry.name)) }

fn Listing.kinds(self) -> Map<Text, Kind> { Map.of(@entries, entry => (entry.name, entry.kind)) }

// The bytes that the files take on the disk now, which leaves out their holes.
pub fn Listing.allocated(self, top: io.Folder) -> Int {
  var total = 0
  for entry in @entries {
    if entry.kind is not :file(_) { continue }
    found = file_details.metadata_in(top, entry.name) catch io.Error { reason: :missing, .. } {
      continue
    }

    total += (found?.blocks else 0) * 512
  }

  total
}

// Whether a file is new or has changed. Removing old ones doesn't count, as that's not yet a save.
pub fn Listing.has_writes_since(self, earlier: Listing) -> Bool {
  was = earlier.kinds()
  @entries.any(entry => entry.kind is :file(_) and was.get(entry.name) != entry.kind)
}

// Whether there were files, and each has been written again. A new link to one doesn't count.
pub fn Listing.has_rewritten_all(self, earlier: Listing) -> Bool {
  kinds = @kinds()
  earlier.has_files() and earlier.entries.all(entry => {
    :file(was) = entry.kind else return true
    kinds.get(entry.name) is some(:file(now)) and now.modified != was.modified
  })
}

// The files and links that are new or have changed.
pub fn Listing.written_since(self, earlier: Listing) -> List<Text> {
  was = earlier.kinds()
  written =
    @entries.filter(entry => entry.kind is not :folder(_) and was.get(entry.name) != entry.kind)
  written.map(entry => entry.name)
}

// Stands for the files' names, sizes and times, which outlast a reboot and a faithful copy.
pub fn Listing.fingerprint(self) -> Text {
  var hash = sha256.Sha256.new()
  for entry in @entries {
    match entry.kind {
      :file(details) => hash.add("{entry.name}//{details.size} {details.modified}//")
      :link(target) => hash.add("{entry.name}//{target}//")
      :folder(_) => {}
    }
  }

  codec.hex(hash.digest())
}

// The folder that a name is in, which is "" at the top.
pub fn parent_of(name: Str) -> Str {
  (parent, last) = name.cut_last('/')
  if last is none { "" } else { parent }
}

// The name that a link leads to, or none if that's outside the folder that was listed.
pub fn destination(link: Str, target: Str) -> Text? {
  if target.starts_with("/") { return none }
  var parts = parent_of(link).split('/').filter(part => part != "")
  for part in target.split('/') {
    if part == ".." { _ = try parts.pop() } else if part is not "" | "." { parts.push(part) }
  }

  parts.join("/")
}

// The first link to something that isn't listed. A copy would still depend on the live files.
pub fn Listing.outward_link(self) -> Text? {
  names = @names()
  for entry in @entries {
    :link(target) = entry.kind else continue
    if not (destination(entry.name, target) is some(name) and names.has(name)) { return entry.name }
  }

  none
}
