// One simulation's checkpoints. A folder only enters or leaves proven/ or withdrawn/ by a rename,
// so whatever is there after a crash is whole.
import error
import io
import json { Json }
import ./copying
import ./listing { Listing, Selection }

pub data Store { folder: Path }

// How many proven checkpoints to keep.
pub type Keep = Int where 1 <= it

pub data StillWriting {}

pub StillWriting is Shown {
  fn text(self) -> LogLine { "the files changed while they were being copied" }
}

// What the store may replace or remove at any time. None of it is in proven/ or withdrawn/.
pub type Spare =
  | candidate  // the checkpoint that has been set aside, and is waiting for its trial
  | scratch
  | mirror
  | fence
  | trial_log
  | rejected
  | rejected_checkpoint
  | rejected_log
  | trash
  | output_log
  | record
  | inventory
  | own_folders
  | no_stop  // an empty file, from a run's start until the coordinator is told to stop
  | turn

pub fn Store.path(self, spare: Spare) -> Path {
  match spare {
    :candidate => "{@folder}/candidate"
    :scratch => "{@folder}/scratch"
    :mirror => "{@folder}/scratch/root"
    :fence => "{@folder}/scratch/fence.json"
    :trial_log => "{@folder}/scratch/trial.log"
    :rejected => "{@folder}/rejected"
    :rejected_checkpoint => "{@folder}/rejected/checkpoint"
    :rejected_log => "{@folder}/rejected/trial.log"
    :trash => "{@folder}/trash"
    :output_log => "{@folder}/output.log"
    :record => "{@folder}/record.json"
    :inventory => "{@folder}/inventory.json"
    :own_folders => "{@folder}/own-folders.json"
    :no_stop => "{@folder}/no-stop"
    :turn => "{@folder}/.lock"
  }
}

// Reads one of its JSON files. It's none if that's missing.
pub fn Store.load<T: Json + Owned>(self, spare: Spare) -> T? {
  saved = io.read(@path(spare)) catch io.Error { reason: :missing, .. } { return none }
  @decode<T>(spare, saved)
}

pub fn Store.decode<T: Json + Owned>(self, spare: Spare, saved: [u8]) -> T {
  json.decode_saved<T>(saved) catch e { fail error.other("{@path(spare)} is damaged: {e}") }
}

pub spec fn Store.is_spare(self, path: Path) -> Bool {
  any spare: Spare { path == @path(spare) }
}

// Whether it's a proven checkpoint that a newer one has safely replaced.
pub spec fn Store.is_superseded(self, path: Path) -> Bool {
  any Store.publish(of, _) returned newer {
    of == self and any older: Size { older < newer and path == @proven(older) }
  }
}

// Whether a rename only moves a checkpoint between proven/ and withdrawn/, under its own number.
pub spec fn Store.is_reshelving(self, from: Path, to: Path) -> Bool {
  any number: Size {
    (from == @proven(number) and to == @withdrawn(number))
      or (from == @withdrawn(number) and to == @proven(number))
  }
}

pub fn Store.proven(self, number: Int) -> Path { "{@folder}/proven/{number.zero_pad(6)}" }

pub fn Store.withdrawn(self, number: Int) -> Path { "{@folder}/withdrawn/{number.zero_pad(6)}" }

fn Store.unproven(self, number: Int) -> Path { "{@folder}/unproven/{number}" }

// Whoever holds this may change the checkpoints and the live folder: a supervisor from before a
// start until the run's last trial is over, or a rewind. It's none if someone else still does.
pub fn Store.take_turn(self, wait: Duration) -> io.Lock? {
  io.make_folders(@folder)
  io.lock(@path(:turn), wait) catch io.Error { reason: :busy, .. } { return none }
}

// Makes the folders, and removes whatever a crash left half done.
pub fn Store.tidy(self) {
  io.make_folders("{@folder}/proven")
  io.remove_tree(@path(:candidate), durable: false)
  io.remove_tree(@path(:scratch), durable: false)
  io.remove_tree(@path(:trash), durable: false)
}

pub fn Store.proven_numbers(self) -> List<Size> { numbers_in("{@folder}/proven") }

pub fn Store.withdrawn_numbers(self) -> List<Size> { numbers_in("{@folder}/withdrawn") }

// Those of the proven checkpoints and the withdrawn ones, highest first.
pub fn Store.numbers(self) -> List<Size> {
  claim if succeeds {
    last Store.proven_numbers returned proven
      and last Store.withdrawn_numbers returned withdrawn
      and is_permutation(result, proven + withdrawn)
  }

  (@proven_numbers() + @withdrawn_numbers()).sorted().reversed()
}

fn numbers_in(folder: Path) -> List<Size> {
  names = io.list_names(folder) catch io.Error { reason: :missing, .. } { return [] }
  names.filter_map(name => number_in(name)).sorted()
}

fn number_in(name: Str) -> Size? {
  number = try Size.of(try name.parse_digits(10))
  if number.zero_pad(6) == name { number } else { none }
}

pub fn Store.newest(self) -> Size? {
  claim if succeeds and result is some(newest) {
    last Store.proven_numbers returned numbers
      and numbers.has(newest)
      and numbers.all(number => number <= newest)
  }

  claim if succeeds and result is none {
    last Store.proven_numbers returned numbers and numbers.is_empty()
  }

  @proven_numbers().max()
}

// A proven checkpoint that can't be read has none, and mustn't keep the user from going back past
// it.
pub fn Store.files_of(self, number: Size?) -> Listing {
  proven = @proven(number else return Listing {})
  listing.all_in(io.Folder.open_to_read(proven)) catch _ { Listing {} }
}

// Copies `files` to be the candidate, provided that they're still the whole checkpoint afterward.
pub fn Store.set_aside(self, live: io.Folder, checkpoint: Selection, files: Listing) {
  claim if succeeds { last Selection.list returned after and after == files }
  claim before Selection.list(_, _) {
    any copying.copy_all(_, _, copied) returned _ { copied == files }
  }

  if files.outward_link() is some(link) {
    fail error.other("the link {link} leads out of the checkpoint")
  }

  @copy_to_candidate(live, files)
  if checkpoint.list(live) != files { fail StillWriting {} }
}

// Copies a proven checkpoint to be the candidate again. Returns false if it has been emptied.
pub fn Store.set_aside_proven(self, number: Size) -> Bool {
  proven = io.Folder.open_to_read(@proven(number))
  files = listing.all_in(proven)
  if not files.has_files() { return false }
  @copy_to_candidate(proven, files)
  true
}

fn Store.copy_to_candidate(self, from: io.Folder, files: Listing) {
  @tidy()
  copying.check_room(@folder, 2 * files.allocated(from))  // That leaves room for the next save.
  copying.copy_all(from, io.Folder.open_or_create(@path(:candidate)), files)
}

// Makes the candidate the newest proven checkpoint, and only then lets older ones go. Its number is
// above `highest_used`, and above all that are in the store.
pub fn Store.promote(self, keep: Keep, highest_used: Size) -> Size {
  claim before Store.retire(_, older) {
    any Store.publish(_, _) returned newer { older < newer }
  }

  claim never uses files except [files.read, Store.publish, Store.retire]

  earlier = @proven_numbers()
  number = @publish(highest_used)
  for older in earlier.first_items(max(earlier.size - (keep - 1), 0)) {
    if older >= number { continue }
    @retire(older) catch e { Log.line("couldn't remove {@proven(older)}: {e}") }
  }

  number
}

fn Store.publish(self, highest_used: Size) -> Size {
  claim before io.rename_new(from, _, _) { io.sync_tree(from) returned _ }
  claim if succeeds {
    any io.rename_new(from, to, durable) returned _ {
      durable and from == @path(:candidate) and to == @proven(result)
    }
  }

  claim if succeeds {
    result > highest_used
      and last Store.numbers returned numbers
      and numbers.all(number => number < result)
  }

  claim never uses files except [files.read, io.sync_tree, io.rename_new]

  number = max(@numbers().max() else 0, highest_used) + 1
  candidate = @path(:candidate)
  io.sync_tree(candidate)
  io.rename_new(candidate, @proven(number))
  number
}

fn Store.retire(self, number: Size) {
  claim before io.rename_new(_, to, _) { @is_spare(to) }

  io.rename_new(@proven(number), @path(:trash))
  io.remove_tree(@path(:trash), durable: false)
}

// Makes a proven or withdrawn checkpoint the newest proven one. Those above it go lowest first, so
// that none of them is ever the newest on the way.
pub fn Store.rewind(self, number: Size) {
  // Nothing is destroyed.
  claim before io.rename_new(from, to, durable) { durable and @is_reshelving(from, to) }
  claim never uses files except [files.read, io.make_folders, io.rename_new, io.sync]

  // Whenever one goes, the chosen one is proven, and all that were between them have gone.
  claim before Store.withdraw(_, later) {
    last Store.proven_numbers returned listed
      and later > number
      and (listed.has(number) or Store.reinstate(_, number) returned _)
      and every other in listed {
        other <= number or other >= later or Store.withdraw(_, other) returned _
      }
  }

  claim before Store.reinstate(_, chosen) { chosen == number }
  claim if succeeds {
    last Store.proven_numbers returned listed
      and (listed.has(number) or Store.reinstate(_, number) returned _)
      and every other in listed { other <= number or Store.withdraw(_, other) returned _ }
  }

  proven = @proven_numbers()
  if not proven.has(number) { @reinstate(number) }
  for later in proven {
    if later > number { @withdraw(later) }
  }

  // An earlier try may have been cut short between a rename and its sync.
  io.sync("{@folder}/withdrawn")
  io.sync("{@folder}/proven")
}

fn Store.reinstate(self, number: Size) {
  claim before io.rename_new(from, _, _) { from == @withdrawn(number) }
  claim if succeeds { io.rename_new returned _ }

  io.make_folders("{@folder}/proven")
  io.rename_new(@withdrawn(number), @proven(number))
}

fn Store.withdraw(self, number: Size) {
  claim before io.rename_new(from, _, _) { from == @proven(number) }
  claim if succeeds { io.rename_new returned _ }

  io.make_folders("{@folder}/withdrawn")
  io.rename_new(@proven(number), @withdrawn(number))
}

// Keeps the latest failure to be looked at, with what its trial printed.
pub fn Store.reject(self) {
  io.remove_tree(@path(:rejected), durable: false)
  io.make_folders(@path(:rejected), durable: false)
  io.rename(@path(:candidate), @path(:rejected_checkpoint), durable: false)
  if io.exists(@path(:trial_log)) {
    io.rename(@path(:trial_log), @path(:rejected_log), durable: false)
  }
}

// Puts back every file of a proven checkpoint, and removes the others that `cleared` matches. It's
// safe to repeat after a crash.
pub fn Store.restore(self, number: Size, live: io.Folder, cleared: Selection) {
  claim before copying.copy_all(from, _, _) {
    any io.Folder.open_to_read(path) returned opened {
      path == @proven(number) and identical(opened, from)
    }
  }

  claim if succeeds { copying.copy_all returned _ }

  proven = io.Folder.open_to_read(@proven(number))
  files = listing.all_in(proven)
  if not files.has_files() { fail error.other("{@proven(number)} has been emptied") }

  // A folder that stays may be a mount point, or have striping that the user chose.
  names = files.names()
  for entry in reverse cleared.list(live).entries {
    if not (entry.kind is :folder(_) and names.has(entry.name)) { live.remove_tree(entry.name) }
  }

  remove_files(live, files.namesakes_in(live))
  copying.copy_all(proven, live, files)
}

// Keeps live files that may be all that's left of the work, and then removes those that `cleared`
// matches. Returns where they're kept, if there were any.
pub fn Store.move_out_unproven(self, live: io.Folder, files: Listing, cleared: Selection) -> Path? {
  claim before io.rename_new(_, to, _) {
    any number: Int { to == @unproven(number) }
  }

  if not files.has_files() { return none }

  var number = 1
  while io.exists(@unproven(number)) { number += 1 }
  place = @unproven(number)
  @copy_to_candidate(live, files)
  io.sync_tree(@path(:candidate))
  io.make_folders("{@folder}/unproven")
  io.rename_new(@path(:candidate), place)
  remove_files(live, files.within(cleared))
  place
}

pub fn remove_files(live: io.Folder, files: Listing) {
  for entry in files.entries {
    if entry.kind is not :folder(_) { live.remove(entry.name) }
  }
}
