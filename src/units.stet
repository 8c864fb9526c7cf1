// The units that fish can be measured in, and the defaults that suit catfish in each.
import ./samples { Length }

pub table Unit | symbol: Str | max_growth: Length {
  cm           | "cm"        | 6
  mm           | "mm"        | 60
  inch         | "in"        | 2.4
}
