// The units that fish can be measured in, and the defaults that suit catfish in each.
import ./samples { Length }

pub table Unit | symbol: Str | market: Length | max_growth: Length {
  cm           | "cm"        | 40             | 6
  mm           | "mm"        | 400            | 60
  inch         | "in"        | 16             | 2.4
}
