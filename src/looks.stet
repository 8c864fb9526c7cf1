// How a picture with a season differs from one without.
//
// The owner asked that a picture with no season stay, byte for byte, what it was before there were
// seasons. Drawing it as a season of twelve 100s wouldn't do that: it would gain a second style
// sheet, other markup for its forecasts, corners at the samples that a line skips, and at times a
// wider page. So it has a look of its own.
import markup
import ./seasons { Season }

const style: Html = embed "style.html"

// This has the shading of months at 0, and keeps a forecast that bends from being filled in.
const season_style: Html = embed "season_style.html"

// With `has_bends`, lines follow the season's pace. With `has_longer_wording`, the legend and the
// histories may not fit the page's usual width, and so they're measured.
pub table Look | has_bends: Bool | has_longer_wording: Bool {
  plain        | false           | false
  seasonal     | true            | true
}

pub fn of(season: Season) -> Look {
  if season is :steady { :plain } else { :seasonal }
}

pub fn Look.styles(self) -> Html {
  match self {
    :plain => style
    :seasonal => Html.join([style, season_style])
  }
}
