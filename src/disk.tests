import file_details
import sim
import system { FakeDisk, FileTime }
import ./activity { Activity }
import ./pattern { Pattern }

fn disk_with_runs() -> FakeDisk {
  var disk = FakeDisk.new()
  disk.files["sweep/V1/out/drop.csv"] = copy "1,2\n".bytes
  disk.files["sweep/V1/empty.csv"] = []
  disk.files["sweep/V2/solver.log"] = copy "it Diverged\n".bytes
  disk.files["sweep/V3.txt"] = copy "not a folder\n".bytes
  disk.files["scratch/run/drop.csv"] = copy "1,2\n".bytes
  disk
}

with Fs, Disk, FileInfo, FileControl = disk_with_runs()

// Surveys the sweep an hour from now, and runs `meanwhile` between the two looks.
fn observe_while(meanwhile: concurrent fn() fails io.Error) -> List<Folder> {
  _ = tasks.sleep(1h)
  names = folder_names("sweep")
  grid = Grid.of(Pattern.parse(`V{V}`), names + ["V9"], [], 100)
  (folders, _) = tasks.all(
    () => observe("sweep", names, grid, Criteria {}, Timing { watch: 2s, settle: 5m }),
    () => {
      _ = tasks.sleep(1s)
      meanwhile()
    },
  )

  folders
}

fn activities(folders: [Folder]) -> List<Activity> { folders.map(folder => folder.activity) }

test "quiet runs, and what their files show" {
  folders = observe_while(() => {})
  expect folders.map(folder => folder.name) == ["V1", "V2"]
  expect activities(folders) == [:quiet, :quiet]
  expect folders[0].evidence.outputs.keys() == ["out/drop.csv"]
  expect folders[1].evidence.crash == "solver.log says 'diverged'"
}

test "a file that grows, appears or goes is a change, at any depth" {
  change = each(0..4)
  folders = observe_while(() => match change {
    0 => io.append_lines("sweep/V1/out/drop.csv", "3,4\n")
    1 => io.save("sweep/V1/out/.hidden", "")
    2 => io.remove("sweep/V1/empty.csv")
    else => io.remove_tree("sweep/V1")
  })

  expect activities(folders) == [:changed, :quiet]
}

const output: Path = "sweep/V1/out/drop.csv"

// Gives an output and its folder an old time, as a file server with a coarse clock might.
fn backdate(file: Path, nanos: Int = 0) {
  time = FileTime.from_seconds(1_000_000_000)
  file_details.set_times("sweep/V1/out", time, time)
  file_details.set_times(file, FileTime.from_seconds(time.seconds, nanos), time)
}

type Difference = nothing | size | time | identity | file_name

test "a file's size, time, identity or name is enough by itself to show a change" {
  difference = each(Difference.all)
  backdate(output)
  folders = observe_while(() => match difference {
    :nothing => backdate(output)
    :size => {
      io.open_to_write(output).write_at(4, "3,4\n")
      backdate(output)
    }
    :time => {
      io.open_to_write(output).write_at(0, "3,4\n")
      backdate(output, nanos: 1)
    }
    :identity => {
      io.save(output, "3,4\n")
      backdate(output)
    }
    :file_name => {
      io.rename(output, "sweep/V1/out/final.csv")
      backdate("sweep/V1/out/final.csv")
    }
  })

  expect activities(folders) == [if difference is :nothing { :quiet } else { :changed }, :quiet]
}

test "a run's age is that of the newest thing in it, wherever that is" {
  sim.set_max_delay(0ms)
  newest = each("V1", "V1/empty.csv", "V1/out", "V1/out/drop.csv")
  time = FileTime.of(Clock.now() + 59m)
  file_details.set_times(path_to("sweep/{newest}"), time, time)
  expect activities(observe_while(() => {})) == [:recent(62s), :quiet]
}

test "a disk error never makes a growing run look stopped, or hides a run or its output" {
  is_growing = each(false, true)
  writer = io.open_to_write(output)
  if not is_growing { writer.close() }
  good_calls = each(0..=200)
  Fs.failing_calls = [good_calls]
  folders = observe_while(() => {}) catch io.Error(_) { return }
  expect folders.map(folder => folder.name) == ["V1", "V2"]
  if folders[0].activity is :quiet {
    expect not is_growing and folders[0].evidence.outputs.keys() == ["out/drop.csv"]
  }

  if folders[1].activity is :quiet { expect folders[1].evidence.crash is not none }

  // Every call has had its turn to fail.
  if good_calls == 200 { expect not Fs.failing_calls.is_empty() }
}

test "a run that starts during the survey is noticed" {
  folders = observe_while(() => io.make_folders("sweep/V9"))
  expect activities(folders) == [:quiet, :quiet, :changed]
  expect folders[2].cells == [2]
}

test "a file that's open for writing is noticed" {
  file = io.open_to_write("sweep/V2/solver.log")
  expect activities(observe_while(() => {})) == [:quiet, :open("solver.log")]
  file.close()
}

test "growth behind a link is noticed" {
  file_details.make_symlink("/here/scratch/run", at: "sweep/V2/results")
  file_details.make_symlink("/here/scratch/run/drop.csv", at: "sweep/V1/linked.csv")
  file_details.make_symlink("/here/scratch/run", at: "sweep/V4")
  folders = observe_while(() => io.append_lines("scratch/run/drop.csv", "3,4\n"))
  expect activities(folders) == [:changed, :changed, :changed]
}

test "links that lead upward, in circles or nowhere add nothing to a run" {
  file_details.make_symlink("/here/sweep", at: "sweep/V1/all")
  file_details.make_symlink("/here/nowhere", at: "sweep/V1/broken")
  file_details.make_symlink("/here/scratch/run", at: "sweep/V1/there")
  file_details.make_symlink("/here/sweep/V1", at: "scratch/run/back")
  folders = observe_while(() => io.append_lines("sweep/V2/solver.log", "more\n"))
  expect activities(folders) == [:quiet, :changed]
}

test "a run on a scratch disk doesn't take in the sweep, or its neighbors there" {
  file_details.make_symlink("/here/scratch/run", at: "sweep/V4")
  file_details.make_symlink("/here/sweep", at: "scratch/run/all")
  file_details.make_symlink("/here/scratch", at: "scratch/run/up")
  folders = observe_while(() => {
    io.append_lines("sweep/V2/solver.log", "more\n")
    io.save("scratch/other.log", "more\n")
  })

  expect activities(folders) == [:quiet, :changed, :quiet]
}

test "a link doesn't lead upward just because its path begins like the sweep's" {
  io.make_folders("sw")
  file_details.make_symlink("/here/sw", at: "sweep/V1/results")
  expect activities(observe_while(() => io.save("sw/drop.csv", "1,2\n"))) == [:changed, :quiet]
}

test "a link to a file isn't a run" {
  file_details.make_symlink("/here/sweep/V3.txt", at: "sweep/V3")
  expect folder_names("sweep") == ["V1", "V2"]
}

test "a run that's a link upward or to itself is unknown" {
  file_details.make_symlink(path_to(each("/here/sweep/V4", "/here/sweep", "/here")), at: "sweep/V4")
  expect activities(observe_while(() => {})) is [:quiet, :quiet, :unknown(_)]
}

test "a run that can't be examined is unknown, and the rest are still surveyed" {
  file_details.make_symlink("/here/unmounted", at: "sweep/V4")
  file_details.chmod("sweep/V1/out", 0)
  expect activities(observe_while(() => {})) is [:unknown(_), :quiet, :unknown(_)]
}

test "a run isn't judged by the files of the run that it was restarted from" {
  file_details.make_symlink("../V2", at: "sweep/V1/restart")
  evidence = observe_while(() => {})[0].evidence
  expect evidence.crash is none and evidence.outputs.keys() == ["out/drop.csv"]
}

// Once V4 is a link to scratch/run, these are the folders of three runs, and some other folders.
table Spot  | path: Str            | is_run: Bool {
  first     | "sweep/V1"           | true
  inner     | "sweep/V1/out"       | false
  second    | "sweep/V2"           | true
  linked    | "sweep/V4"           | true
  scratch   | "scratch/run"        | true
  retry     | "sweep/V1_retry"     | true
  in_retry  | "sweep/V1_retry/out" | false
  respelled | "sweep/V2.0"         | true
  meshes    | "meshes"             | false
}

// Makes the spots that the disk starts without. Each has something that would show in a judgment.
fn make_other_spots() {
  for spot in [Spot.retry, :in_retry, :respelled, :meshes] {
    io.make_folders(path_to(spot.path))
    io.save(path_to("{spot.path}/{spot.name}.log"), if spot is :retry { "nan" } else { "End" })
  }

  file_details.make_symlink("/node7/frames", at: "sweep/V2.0/frames")
  file_details.make_symlink("/here/meshes", at: "sweep/V1_retry/out/meshes")
}

data Link { from: Spot, to: Spot, sorts_first: Bool }
type Links = List<Link> where it.size <= 6

fn Link.name(self, number: Int) -> Text { "{if @sorts_first { "a" } else { "z" }}{number}" }

fn Link.make(self, number: Int) {
  at = path_to("{@from.path}/{@name(number)}")
  file_details.make_symlink(path_to("/here/{@to.path}"), at: at)
}

fn evidence_now() -> List<Evidence> {
  observe_while(() => {}).map(folder => folder.evidence)
}

test "links to runs' folders change nothing that any run is judged by" (links: Links) {
  file_details.make_symlink("/here/scratch/run", at: "sweep/V4")
  make_other_spots()
  for number, link in links {
    if not link.to.is_run { link.make(number) }
  }

  before = evidence_now()
  for number, link in links {
    if link.to.is_run { link.make(number) }
  }

  expect evidence_now() == before
}

test "a link to a part of any run counts, but not one to another folder of the same run" {
  io.make_folders("sweep/V2.0")
  file_details.make_symlink("../V2", at: "sweep/V2.0/earlier")
  file_details.make_symlink("earlier/solver.log", at: "sweep/V2.0/first.txt")
  file_details.make_symlink("../V1/out", at: "sweep/V2.0/mesh")
  expect evidence_now()[2].outputs.keys() == ["first.txt", "mesh/drop.csv"]
}

test "an earlier try doesn't count behind a link to the folder that it's in" {
  file_details.make_symlink("/here/scratch/run", at: "sweep/V1_retry")
  file_details.make_symlink("/here/scratch", at: "sweep/V1/scratch")
  expect evidence_now()[0].outputs.keys() == ["out/drop.csv"]
}

test "a real subfolder counts even if it's named as a try, but not if it's another run" {
  (name, outputs) = each(("V1_retry", 1), ("V4", 0))
  file_details.make_symlink("V1/out", at: path_to("sweep/{name}"))
  expect evidence_now()[0].outputs.size == outputs
}

test "a link to a run's own subfolder doesn't hide the files in it" {
  file_details.make_symlink("out", at: "sweep/V1/latest")
  expect evidence_now()[0].outputs.keys().sorted() == ["latest/drop.csv", "out/drop.csv"]
}

test "each file is found by its own path and through each link, whatever other links there are" (
  links: Links,
) {
  io.make_folders("sweep/V4")
  make_other_spots()
  for number, link in links { link.make(number) }

  found = entries_of("/here/sweep", "V1").map(entry => entry.name)
  expect found.has("out/drop.csv") and found.has("empty.csv")
  for number, link in links {
    name = match link.from {
      :first => link.name(number)
      :inner => "out/{link.name(number)}"
      else => continue
    }

    if link.to is :second { expect found.has("{name}/solver.log") }
    if link.to is :scratch { expect found.has("{name}/drop.csv") }
    if link.from is :first and link.to is :inner { expect found.has("{name}/drop.csv") }
  }
}

test "folders that all link to each other don't take forever" {
  for from in 0..12 {
    io.make_folders("sweep/V1/part{from}")
    for to in 0..12 {
      target = path_to("/here/sweep/V1/part{to}")
      file_details.make_symlink(target, at: "sweep/V1/part{from}/link{to}")
    }
  }

  expect activities(observe_while(() => {})) == [:quiet, :quiet]
}

test "a link back to the run doesn't give its files a second name" {
  file_details.make_symlink("/here/scratch/run", at: "sweep/V1/there")
  file_details.make_symlink("/here/sweep/V1", at: "scratch/run/back")
  expect evidence_now()[0].outputs.keys() == ["out/drop.csv", "there/drop.csv"]
}

test "a link to itself is a missing file, as other broken links are" {
  file_details.make_symlink("mesh.msh", at: "sweep/V2/mesh.msh")
  folder = observe_while(() => {})[1]
  expect folder.activity is :quiet and folder.evidence.crash is not none
}

test "links that end nowhere, in whatever way, are as good as no links" {
  before = observe_while(() => {})
  for at in ["sweep/V1/one", "sweep/V1/two"] {
    target = each("nowhere", "empty.csv/below", "one", "two", "one/below")
    file_details.make_symlink(path_to(target), at: path_to(at))
  }

  expect observe_while(() => {}) == before
}

fn outside_links() -> List<Text?> { evidence_now().map(evidence => evidence.outside_link) }

test "a broken link out of the sweep is found at any depth, but not in a linked run" {
  file_details.make_symlink("../../../node7", at: "sweep/V1/out/frames")
  file_details.make_symlink("../V1", at: "sweep/V2/restart")
  expect outside_links() == ["out/frames", none]
}

test "a run on a scratch disk can miss a file in its own folder" {
  file_details.make_symlink("/here/scratch/run", at: "sweep/V4")
  file_details.make_symlink("gone.csv", at: "scratch/run/latest.csv")
  expect outside_links() == [none, none, none]
  file_details.make_symlink("../gone.csv", at: "scratch/run/other.csv")
  expect outside_links() == [none, none, "other.csv"]
}

test "a link to a name that no file could have is a missing file" {
  before = observe_while(() => {})
  file_details.make_symlink(path_to("x".repeat(300)), at: "sweep/V1/long")
  expect observe_while(() => {}) == before
}
