// The few shapes that the chart is made of. Their looks are set by class, in style.html.
import markup

pub fn pixels(value: F64) -> Text { "{value.round_to(2)}" }

pub fn line(class: Str, x1: F64, y1: F64, x2: F64, y2: F64) -> Html {
  "<line class='{class}' x1='{pixels(x1)}' y1='{pixels(y1)}' x2='{pixels(x2)}' y2='{pixels(y2)}'/>\n"
}

// The text is centered vertically on `y`.
pub fn label(class: Str, x: F64, y: F64, text: Str) -> Html {
  "<text class='{class}' x='{pixels(x)}' y='{pixels(y)}' dy='.35em'>{text}</text>\n"
}

// A sideways bar, centered vertically on `y`. Its length keeps more digits than other sizes do, so
// that one fish still counts in a large sample.
pub fn bar(class: Str, x: F64, y: F64, length: F64, thickness: F64) -> Html {
  "<rect class='{class}' x='{pixels(x)}' y='{pixels(y - thickness / 2.0)}' width='{length.round_to(4)}' height='{thickness.round_to(4)}'/>"
}

pub fn dot(class: Str, x: F64, y: F64, radius: F64) -> Html {
  "<circle class='{class}' cx='{pixels(x)}' cy='{pixels(y)}' r='{pixels(radius)}'/>"
}

pub fn polyline(class: Str, points: [(F64, F64)]) -> Html {
  pairs = points.map(((x, y)) => "{pixels(x)},{pixels(y)}").join(" ")
  "<polyline class='{class}' points='{pairs}'/>\n"
}

pub fn diamond(class: Str, x: F64, y: F64) -> Html {
  "<path class='{class}' d='M{pixels(x)},{pixels(y)} m-6,0 l6,-6 l6,6 l-6,6 z'/>\n"
}

pub fn group(class: Str, content: Html) -> Html { "<g class='{class}'>\n{content}</g>\n" }

// A viewer shows the tip when the pointer rests on the content.
pub fn with_tip(tip: Str, content: [Html]) -> Html {
  "<g><title>{tip}</title>{Html.join(content)}</g>\n"
}
