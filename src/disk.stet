// Looks at the result folders. This is the only module that touches files.
import file_details
import io
import sha256
import system
import tasks
import ./activity { Look, Snapshot }
import ./grid { Grid }
import ./jobs { History, JobGlob, JobLog }
import ./logs
import ./outputs { Criteria, Evidence }
import ./survey { Folder }

// Linux takes a path with more links than this for a circle.
const max_links = 40

// `watch` is the least time between the two looks at a folder.
pub data Timing { watch: Duration, settle: Duration }

// A file or folder of a run. `name` is its path in the run, and `place` is where it really is.
// If it's a link, `link` is where the link itself is. Only one that leads nowhere is of kind :link.
data Entry { name: Text, place: Text, stat: io.Stat, link: Text? = none }

// The cells of the runs whose folder is at each real path.
type Owners = Map<Text, List<Int>>

// Runs and their outputs are often links to a scratch disk, and growth there mustn't be missed.
fn path_to(place: Str) -> Path { system.any_path(place) }

// Returns the names of the sweep's folders, and of any links that may lead to one.
pub fn folder_names(sweep: Path) -> List<Text> {
  top = io.real_path(sweep)
  var names = List<Text>()
  for entry in io.list(sweep) {
    if entry.stat.kind is :folder or (entry.stat.kind is :link and may_be_folder(top, entry.name)) {
      names.push(entry.name)
    }
  }

  names
}

// A link that can't be followed counts, so that its run is reported as unreadable and not missing.
fn may_be_folder(top: Str, name: Str) -> Bool {
  target = io.stat(path_to("{top}/{name}")) catch _ { return true }
  target is none or target?.kind == :folder
}

// Looks at each folder twice, and reads its outputs in between, so that a change to anything that
// was judged is noticed.
pub fn observe(
  sweep: Path,
  names: [Text],
  grid: Grid,
  criteria: Criteria,
  timing: Timing,
) -> List<Folder> {
  claim if succeeds {
    every at, name in names { result.get(at)?.name == name }
  }

  claim if succeeds {
    every folder in result { folder.is_placed_in(grid) }
  }

  top = io.real_path(sweep)
  var folders = names.map(name => Folder.unseen(name, grid)), first_looks = Map<Text, Look>()
  owners = owners_of(top, folders)
  for edit folder in folders {
    if folder.cells.is_empty() { continue }
    look = first_look(top, edit folder, grid, owners, criteria)
    first_looks[folder.name] = look
  }

  if tasks.sleep(timing.watch) is not :woke { fail io.error(sweep, :canceled) }
  for edit folder in folders {
    first = first_looks.get(folder.name) else continue
    folder.activity = activity.between(first, second_look(top, folder.name), timing.settle)
  }

  // A run that began during the survey would otherwise count as missing.
  known = Set.of(names)
  for name in folder_names(sweep) {
    if not known.has(name) { folders.push(Folder.unseen(name, grid)) }
  }

  folders
}

// A folder that can't be found is left out here, and reported when it's looked at.
fn owners_of(top: Str, folders: [Folder]) -> Owners {
  var owners = Map<Text, List<Int>>()
  for folder in folders {
    cell = folder.own_cell else continue
    place = io.real_path(path_to("{top}/{folder.name}")) catch _ { continue }
    owners.get_or_insert(place, []).push(cell)
  }

  owners
}

fn first_look(
  top: Str,
  edit folder: Folder,
  grid: Grid,
  owners: Owners,
  criteria: Criteria,
) -> Look {
  taken = Clock.now()
  entries = entries_of(top, folder.name) catch e { return failed_look(e) }

  // A run's own folder is part of the sweep, even if it's on another disk.
  inside = [top, entries[0].place]
  if folder.own_cell is some(cell) {
    files = own_files(top, folder.name, entries, [cell], owners) catch e { return failed_look(e) }
    history = history_in(files, criteria.job_logs, inside) catch e { return failed_look(e) }
    folder.place = entries[0].place
    folder.job_count = history.job_count
    folder.evidence = evidence_in(files, history, criteria) catch e { return failed_look(e) }
    folder.evidence.outside_link = broken_link_out_of(inside, files) catch e {
      return failed_look(e)
    }
  } else if entries.any(entry => entry.stat.kind is :link) and folder.is_named_like_run(grid) {
    files = own_files(top, folder.name, entries, folder.cells, owners) catch e {
      return failed_look(e)
    }

    folder.evidence.outside_link = broken_link_out_of(inside, files) catch e {
      return failed_look(e)
    }
  }

  :seen(snapshot(entries, taken, open_file: none))
}

// The writers are checked before the sizes, or one that wrote and closed in between would be
// missed.
fn second_look(top: Str, name: Str) -> Look {
  taken = Clock.now()
  open_file = file_with_writer(entries_of(top, name)) catch e { return failed_look(e) }
  entries = entries_of(top, name) catch e { return failed_look(e) }
  :seen(snapshot(entries, taken, open_file))
}

fn failed_look(error: io.Error) -> Look {
  if error.reason is :missing | :busy | :changed { :in_flux } else { :unreadable(error.unquoted()) }
}

// Lists a run's folder and every file and folder in it, following links.
fn entries_of(top: Str, run: Str) -> List<Entry> { entries_except(top, run, _ => false) }

fn entries_except(top: Str, run: Str, is_left_out: fn(Entry) -> Bool) -> List<Entry> {
  path = path_to("{top}/{run}")
  stat = io.stat(path) else {
    is_broken_link = io.exists(path)
    fail io.error(path, if is_broken_link { :not_folder } else { :missing })
  }

  // A run that's a link upward would be judged by all the other runs' files.
  place = io.real_path(path)
  if is_within(top, place) { fail io.error(path, :link) }

  // A folder is listed under each of its names, but each link to one is only followed once, so that
  // circles end. Links wait until last, so that's by the path that has the fewest links.
  var entries: List<Entry> = [Entry { name: "", place, stat }], next = 0
  var waiting = Deque<Entry>(), followed = Set<Text>()
  loop {
    if next == entries.size { entries.push(waiting.pop_front() else return entries) }
    entry = entries[next]
    next += 1
    if entry.stat.kind is not :folder { continue }
    for child in children_of(top, entry) {
      if is_left_out(child) { continue }
      if child.stat.kind is :folder and child.link is some(link) {
        if child.place != place and followed.add(link) { waiting.push_back(child) }
      } else {
        entries.push(child)
      }
    }
  }
}

fn children_of(top: Str, folder: Entry) -> List<Entry> {
  var children = List<Entry>()
  for child in io.list(path_to(folder.place)) {
    name = if folder.name.is_empty() { child.name } else { "{folder.name}/{child.name}" }
    var entry = Entry { name, place: "{folder.place}/{child.name}", stat: child.stat }
    if entry.stat.kind is :link and target_of(entry.place) is some(target) {
      entry.stat = target
      if entry.stat.kind is not :file | :folder { continue }
      entry.link = entry.place
      entry.place = io.real_path(path_to(entry.place))

      // A link that leads upward would make every other run part of this one.
      if is_within(top, entry.place) or is_within(folder.place, entry.place) { continue }
    }

    if entry.stat.kind is :file | :folder | :link { children.push(entry) }
  }

  children
}

// Returns none if the link is broken, or goes round in a circle.
fn target_of(link: Str) -> io.Stat? {
  io.stat(path_to(link)) catch io.Error { reason: :invalid, .. } { none }
}

// Returns the name of the first broken link that points into none of these folders.
fn broken_link_out_of(folders: [Str], files: [Entry]) -> Text? {
  files.first_where(entry => entry.is_broken_link_out_of(folders))?.name
}

fn Entry.is_broken_link_out_of(self, folders: [Str]) -> Bool {
  @stat.kind is :link
    and where_link_points(@place) is some(end)
    and not folders.any(folder => is_within(end, folder))
}

// Returns the real path that a link's target would have, or none if it goes round in a circle. The
// way there may pass through other links, and those may be broken too.
fn where_link_points(link: Str) -> Text? {
  var place = "", links = 0, names = steps_of(link)
  while names.pop() is some(name) {
    next = "{place}/{name}"
    if name == ".." {
      place.truncate(place.cut_last('/').0.size)
    } else if is_link(next) {
      links += 1
      if links > max_links { return none }
      target = system.decode_file_name(file_details.link_target(path_to(next)))
      if target.starts_with("/") { place.clear() }
      names.append(steps_of(target))
    } else {
      place = next
    }
  }

  place
}

// Returns the names in a path, last first.
fn steps_of(path: Str) -> List<Text> {
  path.split('/').filter(name => name is not "" | ".").map(name => copy name).reversed()
}

// A name that's too long for any file is :invalid.
fn is_link(place: Str) -> Bool {
  path = path_to(place)
  found = file_details.metadata(path, follow: false) catch io.Error { reason: :invalid, .. } {
    return false
  }

  found?.kind == :link
}

// Both paths have to be real ones.
fn is_within(place: Str, folder: Str) -> Bool {
  folder == "/" or "{place}/".starts_with("{folder}/")
}

fn snapshot(entries: [Entry], taken: Moment, take open_file: Text?) -> Snapshot {
  var hash = sha256.Sha256.new(), last_write = entries[0].stat.modified
  for entry in entries {
    if entry.stat.kind is :link { continue }
    hash.add("{entry.name}\0{entry.stat.size} {entry.stat.modified} {entry.stat.inode}\0")
    if entry.stat.modified > last_write { last_write = entry.stat.modified }
  }

  Snapshot { taken, fingerprint: hash.digest(), last_write: last_write.moment(), open_file }
}

// Linux can only tell for this user's files on a local disk. The settling time covers the others.
fn file_with_writer(entries: [Entry]) -> Text? {
  for entry in entries {
    if entry.stat.kind is :file and io.is_open_for_writing(path_to(entry.place)) == true {
      return entry.name
    }
  }

  none
}

// A folder may link to the run or the try that it was restarted from, but isn't judged by that
// one's files. They can't just be dropped from `entries`, where each link is followed by one path.
fn own_files(
  top: Str,
  run: Str,
  entries: [Entry],
  own_cells: [Int],
  owners: Owners,
) -> List<Entry> {
  home = entries[0].place
  if not entries[1..].any(entry => entry.is_foreign(home, own_cells, owners)) {
    return files_in(entries)
  }

  files_in(entries_except(top, run, entry => entry.is_foreign(home, own_cells, owners)))
}

fn files_in(entries: [Entry]) -> List<Entry> {
  entries.filter(entry => entry.stat.kind is not :folder)
}

// Whether this is a whole folder that's judged under its own name, and so isn't part of the one at
// `home`. A real subfolder stays part of it, unless it's a run with other settings.
fn Entry.is_foreign(self, home: Str, own_cells: [Int], owners: Owners) -> Bool {
  cells = owners.get(@place) else return false
  is_behind_link = @place != "{home}/{@name}"
  is_behind_link or not cells.any(cell => own_cells.has(cell))
}

// A job whose log is on a disk that this machine doesn't see is still a try, and may be running.
fn history_in(files: [Entry], globs: [JobGlob], inside: [Str]) -> History {
  var found = List<JobLog>()
  for entry in files {
    job = jobs.job_of(globs, entry.name) else continue
    if entry.stat.kind is :file {
      found.push(JobLog { file: entry.name, job, modified: entry.stat.modified })
    } else if entry.is_broken_link_out_of(inside) {
      found.push(JobLog { file: entry.name, job, modified: none })
    }
  }

  History.of(found)
}

fn evidence_in(files: [Entry], history: History, criteria: Criteria) -> Evidence {
  var evidence = Evidence {}
  for entry in files {
    if entry.stat.kind is :link or entry.stat.size == 0 { continue }
    if outputs.is_left_over(entry.name, entry.stat.modified, history) { continue }
    evidence.add_file(criteria, entry.name)
    if criteria.is_log(entry.name) or history.latest_logs.has(entry.name) {
      var search = logs.Search.new(criteria.words())
      io.open(path_to(entry.place)).read_with(chunk => search.add(chunk))
      evidence.add_log(criteria, entry.name, search.finish())
    }
  }

  evidence
}
