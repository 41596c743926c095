// Decides from two looks at a folder whether anything may still be writing to it.

// `fingerprint` is a hash of the name, size, time and identity of everything in the folder.
pub data Snapshot { taken: Moment, fingerprint: [u8; 32], last_write: Moment, open_file: Text? }

// `in_flux` means that the folder or a file in it came or went, or shrank as it was read.
pub type Look = seen(Snapshot) | in_flux | unreadable(reason: Text)

pub type Activity =
  | quiet
  | changed
  | open(file: Text)
  | recent(age: Duration)  // The age is negative if the file's time is in the future.
  | unknown(reason: Text)

// A solver may close its files and compute for a while, or run on another machine. So a folder is
// only quiet once nothing has been written for the `settle` time, unless that's zero.
pub fn between(first: Look, second: Look, settle: Duration) -> Activity {
  claim (result is :quiet)
    == (first is :seen(before)
      and second is :seen(after)
      and before.fingerprint == after.fingerprint
      and after.open_file is none
      and (settle <= 0s or after.taken - after.last_write >= settle))

  if second is :unreadable(reason) { return :unknown(reason) }
  if first is :unreadable(reason) { return :unknown(reason) }
  :seen(earlier) = first else return :changed
  :seen(later) = second else return :changed
  if earlier.fingerprint != later.fingerprint { return :changed }
  if later.open_file is some(file) { return :open(file) }

  age = later.taken - later.last_write
  if settle > 0s and age < settle { :recent(age) } else { :quiet }
}
