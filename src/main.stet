// The command. This is the only module that reads files or prints.
import cli
import io
import system
import ./analysis { Analysis }
import ./bin_table
import ./copies
import ./findings { Criteria }
import ./overlaps { Overlap, FileSpan }
import ./rates
import ./report
import ./runs
import ./sheet { BadInput }
import ./split { Split }
import ./squares { Side }
import ./survey { Survey, is_in_view }
import ./tally { Tally }
import ./tracks { TrackFile }
import ./warnings

// Pools detector runs by viewing direction, and ranks the regions where more muons arrived than a
// solid pyramid would allow. All inputs are CSV files, and angles are in degrees.
data Options {
  tracks: TrackFiles,  // columns run, time, x_angle, y_angle
  runs: cli.File,  // columns run, setup, azimuth, tilt, roll
  working: cli.File,  // columns run, start, end
  rates: cli.File,  // columns setup, east_from, east_to, north_from, north_to, per_hour
  false_alarm: Probability = 0.001,  // how often a solid pyramid may give a candidate
  margin: Percent = 0.0,  // how far the expected rates may be too low
  tolerance: Percent = 5.0,  // how much a steady run's rate may vary
  broad: Side?,  // also search squares of up to N by N bins, for broad, faint chambers
  split: Split?,  // make the late half of the runs that began at TIME or after
  others: Size = 5,  // how many regions, and how many patches, to list that may be chance
  bins: Bool,  // print every bin as CSV, in place of the report
}

type TrackFiles = List<cli.File> where it.size > 0
type Probability = F64 where 0.0 < it < 1.0, "must be above 0 and below 1"
type Percent = F64 where 0.0 <= it <= 1000.0, "must be a percentage from 0 to 1000"

Options is cli.Cli {
  tracks as "TRACKS"
  false_alarm as "--false-alarm P"
  margin as "--margin PERCENT"
  tolerance as "--tolerance PERCENT"
  broad as "--broad N"
  split as "--split TIME"
}

// An option that's given twice is refused, or else its first value would be silently dropped.
fn read_options() -> Options {
  options = cli.read<Options>("muon-survey", reject_repeats: true)

  // `reject_repeats` only covers options that take a value, so the one flag is counted here. After
  // `--`, it would be a file's name.
  args = Env.args()
  before_operands = args[..args.find_where(arg => arg == "--") else args.size]
  if before_operands.count(arg => arg == "--bins") > 1 {
    fail cli.invalid("muon-survey", "--bins was given twice")
  }

  options
}

fn Options.criteria(self) -> Criteria {
  Criteria {
    false_alarm: @false_alarm,
    margin: @margin / 100.0,
    tolerance: @tolerance / 100.0,
    broad: @broad,
    split: @split,
  }
}

// An input that can't be used, with the message for the user.
data Refusal { message: Text }

// Runs `work`, and names the file in whatever goes wrong.
fn reading<T: Owned>(file: cli.File, work: fn(Path) -> T fails BadInput | io.Error) -> T {
  work(file.path()) catch e {
    fail match e {
      BadInput(bad) => Refusal { message: "{file.text()}: {bad.message}" }
      io.Error(error) => Refusal { message: "{error.unquoted()}" }
    }
  }
}

fn read_survey(options: Options) -> Survey {
  // Each run has just the working time that the file of --working gives it.
  claim if succeeds {
    any io.read_text(path, _) returned text {
      path == options.working.path()
        and sheet.rows<runs.WorkingRow>(text) returns rows
        and every run in result.runs { run.works_as_in(rows) }
    }
  }

  claim if succeeds { runs.take_turns(result.runs) }

  solid = reading(options.rates, path => rates.parse(io.read_text(path)))
  var listed = reading(options.runs, path => runs.parse(io.read_text(path), solid))
  reading(options.working, path => runs.add_working_time(edit listed, io.read_text(path)))
  Survey.new(solid, listed)
}

// A file that was given twice would double its tracks, but not their working time.
fn check_files_differ(files: [cli.File]) {
  var names = Map<(Int, Int), Text>()
  for file in files {
    reading(file, path => {
      stat = io.stat(path) else fail io.error(path, :missing)
      if names.get((stat.device, stat.inode)) is some(earlier) {
        fail BadInput { message: "this file was already given, as {earlier}" }
      }

      names[(stat.device, stat.inode)] = file.text()
    })
  }
}

// Returns the tally, the files that overlap, and a warning for each file that has unreadable rows.
fn count_tracks(files: [cli.File], survey: Survey) -> (Tally, List<Overlap>, List<Text>) {
  claim if succeeds { is_in_view(result.0, survey.rates, survey.runs) }

  var tally = survey.empty_tally(), seen = copies.Register.new(), damaged = List<Text>()
  var spans = List.filled(survey.runs.size, List<FileSpan>())
  for place, file in files {
    reading(file, path => {
      state = count_file(path, survey, edit tally)
      for run, batch in state.batches {
        seen.add(batch.fingerprint, survey.runs[run].name, file.text())
        spans[run].push(FileSpan { file: place, span: batch.span })
      }

      if state.first_unreadable_line is some(line) {
        damaged.push("{file.text()} has unreadable rows, the first on line {line}")
      }
    })
  }

  (tally, overlaps.find(spans, files.map(file => copy file.text())), damaged)
}

fn count_file(path: Path, survey: Survey, edit counts: Tally) -> TrackFile {
  proved require is_in_view(counts, survey.rates, survey.runs)

  claim is_in_view(counts, survey.rates, survey.runs)

  var state = TrackFile.new()
  io.reader(path).each_line(line => state.add_line(line, survey, edit counts))
  state.finish()
  state
}

fn analyze(options: Options) -> Analysis {
  // The analysis is of the survey and the tracks that were read, by the user's criteria.
  claim if succeeds {
    last read_survey returned given and identical(result.survey, given)
  }

  claim if succeeds {
    last count_tracks returned counted and identical(result.tally, counted.0)
  }

  claim if succeeds { identical(result.criteria, options.criteria()) }

  survey = read_survey(options)
  check_files_differ(options.tracks)
  (tally, overlapping, damaged) = count_tracks(options.tracks, survey)
  for warning in damaged { Log.line(message_line(warning)) }
  analysis.of(survey, tally, overlapping, options.criteria())
}

fn message_line(message: Str) -> LogLine { "muon-survey: {system.unquoted_line(message)}" }

fn main() -> u8 {
  options = read_options() catch e { return cli.report(e) }
  outcome = analyze(options) catch refusal { return io.report(2, message_line(refusal.message)) }

  // The report has a section for these, and CSV has no place for them.
  if options.bins {
    for warning in warnings.about(outcome) { Log.line(message_line(warning)) }
  }

  output = if options.bins { bin_table.text(outcome) } else { report.text(outcome, options.others) }
  io.with_stdout(print => print(output)) catch e {
    return io.report(3, message_line("the output is incomplete: {e.text()}"))
  }

  // A survey that looked at nothing mustn't pass for one that found nothing.
  if outcome.examined.is_empty() { 1 } else { 0 }
}
