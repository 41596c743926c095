// Puts what was seen of each folder together into the state of each run in the grid.
part proofs/survey

import ./activity { Activity }
import ./grid { Grid }
import ./outputs { Criteria, Evidence, Expectation, TryLimit, Votes }
import ./pattern { Reading }
import ./regions { Region }

// If several folders have the same settings, the state with the highest rank is the run's.
pub table State | rank: Int | is_hole: Bool {
  done          | 3         | false
  missing       | 0         | true
  failed        | 1         | true
  running       | 4         | false
  unreadable    | 2         | false
}

// A folder is only judged as a run of its own cell, but none of `cells` is rerun while it's
// growing. Those are all that it may be a run of, including its own. `place` is its real
// path, once that's known, and `job_count` is how many jobs have logs in it.
pub data Folder {
  name: Text,
  place: Text,
  job_count: Size = 0,
  own_cell: Int?,
  cells: List<Int>,
  activity: Activity,
  evidence: Evidence,
}

// A stray is a folder whose name doesn't fit, so it can't be judged.
pub fn Folder.is_stray(self) -> Bool { @own_cell is none }

pub fn Folder.is_named_like_run(self, grid: Grid) -> Bool {
  @is_stray() and not @cells.is_empty() and not grid.is_chance_match(@name)
}

// A stray can't be judged, so it may be growing behind a broken link whatever else it holds.
pub fn Folder.is_stopped_stray(self) -> Bool {
  @is_stray() and @activity is :quiet and @evidence.outside_link is none
}

// Whether a stray has to be waited for, even if every run in the grid is done. One that fits the
// pattern appeared during the survey, with a new value.
pub fn Folder.may_be_unfinished_run(self, grid: Grid) -> Bool {
  if @is_stopped_stray() or not @is_stray() { return false }
  @is_named_like_run(grid) or grid.pattern.read_folder(@name) is not none
}

// Whether the folder has the cells that its name gives.
pub spec fn Folder.is_placed_in(self, grid: Grid) -> Bool {
  if grid.pattern.read_folder(@name) is some(run) and grid.has_run(run) {
    @own_cell is some(own) and grid.is_cell_for(own, run) and every cell: Int {
      @cells.has(cell) == (cell == own or grid.cells_if_uncut(@name).has(cell))
    }
  } else {
    @is_stray() and @cells == grid.cells_suggested_by(@name)
  }
}

// Until it's been looked at, a folder counts as changing, which keeps it off the rerun list.
pub fn Folder.unseen(name: Str, grid: Grid) -> Folder {
  claim result.name == name and result.is_placed_in(grid) and result.activity is :changed

  own_cell = grid.cell_of(name)
  var cells = if own_cell is none {
    grid.cells_suggested_by(name)
  } else {
    grid.cells_if_uncut(name)
  }

  if own_cell is some(own) { cells.push_unique(own) }
  Folder { name, place: name, own_cell, cells, activity: :changed, evidence: Evidence {} }
}

pub spec fn Folder.has_finished(self, criteria: Criteria, required: [Text]) -> Bool {
  @activity is :quiet and not @is_stray() and criteria.are_met(@evidence, required)
}

// What the folder lacks may be on a disk that this machine doesn't see, and nothing shows a crash.
// Nobody knows what a stray lacks, or whether it crashed.
pub spec fn Folder.may_be_elsewhere(self, criteria: Criteria, required: [Text]) -> Bool {
  @evidence.outside_link is not none
    and (@is_stray() or (@evidence.crash is none and not criteria.are_met(@evidence, required)))
}

// A run's state, as NOTES.md gives it. This mustn't use `Folder.state` or the ranks, which it
// checks.
pub spec fn true_state(
  cell: Int,
  folders: [Folder],
  criteria: Criteria,
  required: [Text],
) -> State {
  if any each in folders {
    each.cells.has(cell) and each.activity is not :quiet | :unknown(_)
  } {
    :running
  } else if any each in folders {
    each.own_cell == cell and each.has_finished(criteria, required)
  } {
    :done
  } else if any each in folders {
    each.cells.has(cell)
      and (each.activity is :unknown(_) or each.may_be_elsewhere(criteria, required))
  } {
    :unreadable
  } else if any each in folders { each.own_cell == cell } {
    :failed
  } else {
    :missing
  }
}

// Each of a run's folders is at least one try, but counts once however many names it has.
pub spec fn true_tries(cell: Int, folders: [Folder]) -> Int {
  last = folders.last() else return 0
  others = folders[..folders.size - 1]
  is_repeat = any each in others { each.own_cell == cell and each.place == last.place }
  added = if last.own_cell == cell and not is_repeat { max(last.job_count, 1) } else { 0 }
  true_tries(cell, others) + added
}

// The runs that have stopped and look healthy in some folder, with all these outputs in it.
pub spec fn healthy_runs(folders: [Folder], criteria: Criteria, having: [Text]) -> SpecSet<Int> {
  claim every cell: Int {
    result.has(cell) == any each in folders {
      each.own_cell == cell and each.has_finished(criteria, having)
    }
  }

  SpecSet.of(
    folders.filter(each => each.has_finished(criteria, having)).filter_map(each => each.own_cell)
  )
}

// Unless the user said, an output is expected just when at least half of the healthy runs have it.
pub spec fn is_true_expectation(found: Expectation, folders: [Folder], criteria: Criteria) -> Bool {
  if not criteria.expected.is_empty() {
    return found.required == criteria.expected and found.rare.is_empty()
  }

  every output: Text {
    votes = healthy_runs(folders, criteria, [output]).size()
    has_half = 2 * votes >= healthy_runs(folders, criteria, []).size()
    found.required.has(output) == (votes > 0 and has_half)
      and found.rare.has(output) == (votes > 0 and not has_half)
  }
}

pub type Survey {
  pub readonly grid: Grid,
  pub readonly folders: List<Folder>,
  pub readonly criteria: Criteria,
  pub readonly expectation: Expectation,
  pub readonly states: List<State>,  // one for each cell
  pub readonly tries: List<Int>,     // one for each cell
  pub readonly rerun: List<Int>,
  pub readonly given_up: List<Int>,
  pub readonly regions: List<Region>,
}
  claim every folder in @folders { folder.is_placed_in(@grid) }

  // A run that may still be growing is never rerun or given up, whatever its other folders look
  // like.
  claim every folder in @folders {
    if folder.activity is not :quiet or folder.may_be_elsewhere(@criteria, @expectation.required) {
      every cell in folder.cells { not @rerun.has(cell) and not @given_up.has(cell) }
    }
  }

  // Nor is a run that has finished in any folder.
  claim every folder in @folders {
    if folder.has_finished(@criteria, @expectation.required) {
      folder.own_cell is some(cell) and not @rerun.has(cell) and not @given_up.has(cell)
    }
  }

  claim is_true_expectation(@expectation, @folders, @criteria)

  claim @states.size == @grid.cell_count
  claim every cell, state in @states {
    state == true_state(cell, @folders, @criteria, @expectation.required)
  }

  claim @tries.size == @grid.cell_count
  claim every cell, count in @tries { count == true_tries(cell, @folders) }

  // The two lists have each run that has no folder, or only folders that failed, once and in order.
  claim every cell: Int {
    (@rerun.has(cell) or @given_up.has(cell))
      == (0 <= cell < @grid.cell_count and every folder in @folders {
        if folder.cells.has(cell) {
          folder.activity is :quiet
            and not (folder.own_cell == cell
              and folder.has_finished(@criteria, @expectation.required))
            and not folder.may_be_elsewhere(@criteria, @expectation.required)
        }
      })
  }

  claim every at in 1..@rerun.size { @rerun[at - 1] < @rerun[at] }
  claim every at in 1..@given_up.size { @given_up[at - 1] < @given_up[at] }
  claim every cell in @given_up { not @rerun.has(cell) }
  claim every cell: Int {
    (@rerun.has(cell) or @given_up.has(cell)) == (@states.get(cell) is some(:missing | :failed))
  }

  // A run is given up just when it has failed, and has had all the tries that the user allows.
  claim every cell: Int {
    @given_up.has(cell)
      == (@states.get(cell) is some(:failed)
        and @criteria.max_tries is some(limit)
        and true_tries(cell, @folders) >= limit)
  }

  // The regions have only missing or failed runs, and together they have them all.
  claim every region in @regions { regions.fits(@grid.sizes, region) }
  claim every cell: Int {
    regions.is_in_any(@grid.sizes, @regions, cell)
      == (@states.get(cell) is some(:missing | :failed))
  }

// No run on either list has the values in the name of a folder that may be growing or has finished.
pub proof fn good_work_is_never_redone(survey: Survey, folder: Folder, run: [Reading], cell: Int) {
  require survey.folders.has(folder) and survey.grid.pattern.read_folder(folder.name) == run
  require survey.grid.is_cell_for(cell, run)
    and (survey.rerun.has(cell) or survey.given_up.has(cell))
  claim folder.activity is :quiet
  claim not survey.criteria.are_met(folder.evidence, survey.expectation.required)
  claim folder.evidence.outside_link is none or folder.evidence.crash is not none

  prove survey.grid.has_run(run)

  if folder.own_cell is some(own) { grid.one_cell_for_each_run(survey.grid, own, run, cell, run) }
}

// Whether each of these folders is a try of the same run as one of the others, and shows the same.
pub spec fn are_repeats(folders: [Folder], others: [Folder]) -> Bool {
  every each in folders {
    any other in others {
      each.own_cell == other.own_cell
        and each.cells == other.cells
        and each.activity == other.activity
        and each.evidence == other.evidence
    }
  }
}

// More tries change no run's state, if each leaves just what an earlier one did.
pub proof fn repeated_tries_change_nothing(before: Survey, after: Survey) {
  require identical(after.grid, before.grid) and identical(after.criteria, before.criteria)
  require are_repeats(after.folders, before.folders) and are_repeats(before.folders, after.folders)
  claim after.states == before.states

  same_expectation(before, after)
  prove every cell in 0..before.states.size { after.states[cell] == before.states[cell] } by {
    same_state(
      cell, before.folders, after.folders, before.criteria, before.expectation.required,
      after.expectation.required,
    )
  }
}

pub fn Survey.of(take grid: Grid, take folders: List<Folder>, criteria: Criteria) -> Survey {
  proved require every folder in folders { folder.is_placed_in(grid) }
  claim identical(result.grid, grid) and identical(result.folders, folders)
  claim identical(result.criteria, criteria)

  expectation = expectation_of(folders, criteria)
  var states = List.filled(grid.cell_count, State.missing)
  for at, folder in folders {
    invariant every cell in 0..states.size {
      states[cell] == true_state(cell, folders[..at], criteria, expectation.required)
    }

    state = folder.state(criteria, expectation)
    if state is :running | :unreadable {
      raise(edit states, folder.cells, state)
    } else if folder.own_cell is some(cell) {
      raise(edit states, [cell], state)
    }
  }

  tries = tries_by_cell(grid.cell_count, folders)
  is_hole = states.map(state => state.is_hole)
  is_given_up =
    List.filled_by(states.size, cell => gives_up(states[cell], tries[cell], criteria.max_tries))
  is_rerun = List.filled_by(states.size, cell => is_hole[cell] and not is_given_up[cell])
  cover = regions.cover(grid.sizes, is_hole)
  Survey {
    grid,
    folders,
    criteria,
    expectation,
    states,
    tries,
    rerun: cells_where(is_rerun),
    given_up: cells_where(is_given_up),
    regions: cover,
  }
}

fn expectation_of(folders: [Folder], criteria: Criteria) -> Expectation {
  claim is_true_expectation(result, folders, criteria)

  if not criteria.expected.is_empty() { return Expectation { required: criteria.expected } }
  var votes = Votes.new()
  for at, folder in folders {
    invariant are_votes_of(votes, folders[..at], criteria)

    cell = folder.own_cell else continue
    if folder.activity is :quiet and criteria.failure(folder.evidence, []) is none {
      votes.add(cell, folder.evidence.outputs)
    }
  }

  proof votes_are_counted(votes, folders, criteria)
  votes.expectation()
}

// A folder that looks stopped and unfinished may be growing behind a link that's broken here.
pub fn Folder.judged_activity(self, criteria: Criteria, expectation: Expectation) -> Activity {
  link = @evidence.outside_link else return @activity
  if @activity is not :quiet { return @activity }
  has_ended =
    @evidence.crash is not none or criteria.failure(@evidence, expectation.required) is none
  if has_ended and not @is_stray() { return :quiet }
  :unknown("{link} is a broken link that points outside the sweep")
}

// Returns what this folder alone says about its cells.
fn Folder.state(self, criteria: Criteria, expectation: Expectation) -> State {
  match @judged_activity(criteria, expectation) {
    :changed | :open(_) | :recent(_) => :running
    :unknown(_) => :unreadable
    :quiet if @is_stray() => :missing
    :quiet => if criteria.failure(@evidence, expectation.required) is none {
      :done
    } else {
      :failed
    }
  }
}

fn raise(edit states: [State], cells: [Int], state: State) {
  claim every cell in 0..states.size {
    states[cell]
      == if cells.has(cell) and state.rank > (old states)[cell].rank {
        state
      } else {
        (old states)[cell]
      }
  }

  for cell in cells {
    if state.rank > states[cell].rank { states[cell] = state }
  }
}

fn tries_by_cell(cell_count: Size, folders: [Folder]) -> List<Int> {
  claim result.size == cell_count
  claim every cell, count in result { count == true_tries(cell, folders) }

  var tries = List.filled(cell_count, 0), counted = Set<(Int, Text)>()
  for at, folder in folders {
    invariant every cell in 0..tries.size { tries[cell] == true_tries(cell, folders[..at]) }
    invariant every key: (Int, Text) {
      counted.has(key)
        == any each in folders[..at] { each.own_cell == key.0 and each.place == key.1 }
    }

    cell = folder.own_cell else continue
    if counted.add((cell, folder.place)) { tries[cell] += max(folder.job_count, 1) }
  }

  tries
}

fn gives_up(state: State, tries: Int, max_tries: TryLimit?) -> Bool {
  state is :failed and max_tries is some(limit) and tries >= limit
}

fn cells_where(is_chosen: [Bool]) -> List<Int> {
  claim every cell: Int {
    result.has(cell) == (0 <= cell < is_chosen.size and is_chosen[cell])
  }

  claim every at in 1..result.size { result[at - 1] < result[at] }

  var cells = List<Int>()
  for cell in 0..is_chosen.size {
    if is_chosen[cell] { cells.push(cell) }
  }

  cells
}
