// The file that keeps the clerk's work between runs.
import error
import file_details
import io
import system
import ./commands { Refusal }
import ./drafts { Flaw }
import ./work { Work }

// `others` are the clerk's other files, which a save mustn't replace.
pub type DraftFile {
  pub readonly path: Path,
  others: List<Path>,
  latest: Work = Work.empty(),         // what was opened, or last offered for saving
  pub readonly is_saved: Bool = true,  // whether the file has that
}

pub fn DraftFile.new(take path: Path, take others: List<Path>) -> DraftFile {
  DraftFile { path, others }
}

// Returns where a save would put the file, which is elsewhere if `path` is a link.
fn destination(path: Path) -> Path {
  if io.exists(path) { file_details.resolve_link(path) } else { path }
}

fn are_one_file(first: Path, second: Path) -> Bool {
  if io.stat(first) is not none or io.stat(second) is not none {
    return io.is_same_file(first, second)
  }

  // Neither exists yet, so compare their full names.
  (one, other) = (destination(first), destination(second))
  io.is_within(one, other) and io.is_within(other, one)
}

fn DraftFile.is_another_file(self) -> Bool { @others.any(other => are_one_file(@path, other)) }

const in_use = "is also the published file or the list of cases"

fn DraftFile.unusable(self, reason: Str) -> error.Error {
  error.other(
    "can't use {system.unquoted_line(@path.display())} as a draft: {system.unquoted_line(reason)}"
  )
}

// Returns none if there's no draft yet.
pub fn DraftFile.open(edit self) -> Work? {
  claim never uses files except [files.read, io.sync_parent]

  is_taken = @is_another_file() catch e { fail @unusable("{e}") }
  if is_taken { fail @unusable("it {in_use}") }
  contents = file_details.open_regular_file(@path).read_all() catch e {
    if e.reason is :missing { return none }
    fail @unusable("{e.reason}")
  }

  @latest = drafts.decode(contents) catch flaw { fail @unusable(flaw.message) }

  // The last save may have been stopped after it replaced the file, but before that was durable.
  io.sync_parent(destination(@path)) catch _ { @is_saved = false }
  @latest
}

fn not_saved(reason: Str) -> Refusal {
  Refusal { reason: "Your work isn't saved: {reason}. The next change will try again." }
}

// Does nothing unless the work has changed.
pub fn DraftFile.save(edit self, work: Work) {
  // It writes this work to the draft's own file, and only when that's none of the others.
  claim never uses files except [files.read, io.save]
  claim before io.save(path, saved) { path == old @path and saved == drafts.encode(work).bytes }
  claim before io.save(_, _) { last DraftFile.is_another_file returned false }

  // A change is either saved or reported.
  claim if work != old @latest { succeeds == io.save returned _ and @is_saved == succeeds }
  claim @latest == work

  if work == @latest { return }
  (@latest, @is_saved) = (work, false)

  // Two names can turn out to be one file after the start, as on a disk that ignores capitals.
  is_taken = @is_another_file() catch e { fail not_saved("{e}") }
  if is_taken { fail not_saved("{@path} {in_use}") }
  io.save(@path, drafts.encode(@latest)) catch e { fail not_saved("{e}") }
  @is_saved = true
}
