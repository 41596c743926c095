fn job(globs: Str, file: Str) -> Text? {
  job_of(globs.words().map(word => JobGlob(copy word)), file)?.text()
}

test "a job is a whole stretch of digits" {
  expect job(`slurm-{job}.*`, each("slurm-120.out", "slurm-00120.5")) == "120"
  expect job(`*{job}`, "µ.o120") == "120"
  expect job(`slurm-{job}.*`, each("slurm-.out", "slurm-1a.out", "my-slurm-1.out")) is none
  expect job(each(`o1{job}`, `o{job}0`, `o?{job}`, `o{job}?`), "o120") is none
}

test "it's the leftmost that fits, in the first glob that matches" {
  expect job(`*{job}*`, "V20-7_3.out") == "20"
  expect job(`*-{job}?*`, "V20-7_3.out") == "7"
  expect job(`x{job} *{job}.out *{job}*`, "V20-7_3.out") == "3"
}

test "a job log is directly in the run's folder" {
  expect job(each(`slurm-{job}.out`, `*{job}.out`, `old/slurm-{job}.out`), "old/slurm-1.out")
    is none
}

fn log(file: Str, seconds: Int?) -> JobLog {
  number = job_of([JobGlob(`{job}.*`)], file) else panic("that's a job log")
  JobLog { file, job: number, modified: seconds.map(each => FileTime.from_seconds(each)) }
}

test "the highest job is the latest, whatever its spelling and its time" {
  history = History.of([log("100.out", 1), log("99.out", 5), log("0100.err", 9), log("8.out", 7)])
  expect history.job_count == 3 and history.last_earlier_write?.seconds == 7
  expect history.latest_logs.keys() == ["100.out", "0100.err"]
  expect history.earlier_logs.keys() == ["99.out", "8.out"]
}

test "a job's number may be of any length" {
  (high, low) = ("{"9".repeat(30)}2.out", "{"9".repeat(30)}1.out")
  expect History.of([log(high, 1), log(low, none)]).latest_logs.keys() == [high]
}
