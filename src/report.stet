// The report that people read.
import unicode
import ./tally { Reason, Tally }

pub fn text(tally: Tally) -> Text { tracks_section(tally) }

fn tracks_section(tally: Tally) -> Text {
  binned = tally.runs.sum(run => run.first_half.sum() + run.second_half.sum())
  var rows: List<List<Text>> = [["in a direction bin", binned.with_commas()]]
  for reason in Reason.all {
    rows.push(["rejected: {reason.label}", tally.rejections.count(reason).with_commas()])
  }

  rows.push(["total read", tally.tracks_read.with_commas()])
  "TRACKS\n" + unicode.format_table(rows, [:left, :right])
}
