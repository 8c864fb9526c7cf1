// Draws the row under the heading that says what the picture's marks mean.
import markup
import ./axes
import ./layout { Layout, plot_left }
import ./study { Settings }
import ./svg

const y = 80.0
const swatch_width = 22.0
const dot_radius = 3.5
const dot_width = 4.0  // from its center, where its entry begins
const words_gap = 6.0

// The measured bar is also the scale, and is for a round number of fish that's at least this long.
const min_scale_width = 16.0

// `room` is the distance from the end of an entry's swatch to the next entry, which fits its words.
table Entry | room: F64 {
  measured  | 190.0
  mean      | 170.0
  escaped   | 206.0
  unsure    | 206.0
  no_growth | 148.0
}

// `right` is where the last entry's room ends.
pub data Legend { parts: List<Html> = [], right: F64 = plot_left }

pub fn draw(plan: Layout, settings: Settings) -> Legend {
  var legend = Legend {}
  for entry in Entry.all {
    if is_needed(entry, settings) { legend.add(entry, plan, settings) }
  }

  legend
}

fn is_needed(entry: Entry, settings: Settings) -> Bool {
  match entry {
    :measured | :mean => true
    :escaped | :unsure => settings.net is not :tight
    :no_growth => settings.season.has_standstill()
  }
}

fn Legend.add(edit self, entry: Entry, plan: Layout, settings: Settings) {
  (shape, width) = swatch(entry, plan, @right)
  @parts.push(shape)
  @parts.push(svg.label("quiet", @right + width + words_gap, y, words(entry, plan, settings)))
  @right = @right + width + entry.room
}

// Also returns the swatch's width.
fn swatch(entry: Entry, plan: Layout, x: F64) -> (Html, F64) {
  match entry {
    :measured => {
      width = scale_fish(plan) * plan.pixels_per_fish
      (svg.bar("measured", x, y, width, thickness: 9.0), width)
    }
    :mean => {
      line = svg.line("growth", x, y, x + swatch_width, y)
      (Html.join([line, svg.dot("mean", x + swatch_width / 2.0, y, dot_radius)]), swatch_width)
    }
    :escaped => (svg.bar("escaped", x, y, swatch_width, thickness: 8.0), swatch_width)
    :unsure => (svg.dot("mean unsure", x, y, dot_radius), dot_width)
    :no_growth => (svg.bar("no-growth", x, y, swatch_width, thickness: 12.0), swatch_width)
  }
}

fn words(entry: Entry, plan: Layout, settings: Settings) -> Text {
  match entry {
    :measured => "{scale_fish(plan).to_fixed(0)} fish measured, in {F64(plan.bar_width)} {settings.unit.symbol} bars"
    :mean => "group's mean, shaded ± 1 SD"
    :escaped => "slipped through the mesh (estimate)"
    :unsure => "most of the group slipped through"
    :no_growth => "months with no growth"
  }
}

fn scale_fish(plan: Layout) -> F64 {
  axes.round_number_above(max(min_scale_width / plan.pixels_per_fish, 1.0))
}
