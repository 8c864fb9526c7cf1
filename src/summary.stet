// Lays out the words below the plot: each group's verdict, history and warning, and then the rules
// that they rest on.
import markup
import ./growth_lines
import ./layout { Layout, plot_left }
import ./report
import ./study { Study }
import ./svg { label }

const date_labels_height = 64.0
const badge_x = plot_left + 9.0
const verdict_left = plot_left + 26.0
const history_left = plot_left + 400.0
const row_height = 23.0
const line_height = 18.0
const notes_gap = 6.0

// This errs on the wide side, since the viewer chooses the font.
const char_width = 7.0

// `bottom` is the y for a next line. The others are where the longest line of each kind ends.
pub data Summary {
  parts: List<Html> = [],
  bottom: F64,
  histories_right: F64 = 0.0,
  warnings_right: F64 = 0.0,
}

pub fn draw(plan: Layout, findings: Study) -> Summary {
  var summary = Summary { bottom: plan.lengths.bottom + date_labels_height }
  for index, warning in report.warnings(findings) { summary.add_group(findings, index, warning) }

  summary.bottom += notes_gap
  for note in report.assumptions(findings.settings) { summary.add_note(note) }
  if not plan.dates.is_steady {
    summary.add_note(
      "The date axis is stretched between close samples, or squeezed between distant ones."
    )
  }

  summary
}

fn Summary.add_group(edit self, findings: Study, index: Size, warning: Text?) {
  track = findings.tracking.tracks[index]
  badge = growth_lines.badge(badge_x, @bottom, report.group_name(index))
  history = report.history(track, findings.settings)
  @parts.push(svg.group(growth_lines.color(index), badge))
  @parts.push(label("strong", verdict_left, @bottom, report.verdict(findings, track)))
  @parts.push(label("", history_left, @bottom, history))
  @histories_right = max(@histories_right, history_left + text_width(history))
  if warning is some(words) {
    @bottom += line_height
    @parts.push(label("strong", verdict_left, @bottom, words))
    @warnings_right = max(@warnings_right, verdict_left + text_width(words))
  }

  @bottom += row_height
}

fn Summary.add_note(edit self, note: Str) {
  @parts.push(label("quiet", plot_left, @bottom, note))
  @bottom += line_height
}

fn text_width(text: Str) -> F64 { char_width * F64(text.size) }
