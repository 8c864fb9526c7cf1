// The units that fish can be measured in, and the defaults that suit catfish in each.
import ./samples { Length }

// `ruler` is the coarsest step that anyone would measure in.
pub table Unit | symbol: Str | market: Length | max_growth: Length | ruler: Length {
  cm           | "cm"        | 40             | 6                  | 1
  mm           | "mm"        | 400            | 60                 | 10
  inch         | "in"        | 16             | 2.4                | 1
}
