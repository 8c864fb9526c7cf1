// The units that fish can be measured in, the defaults that suit catfish in each, and its rulers.
import ./samples { Length }

pub table Unit | symbol: Str | market: Length | max_growth: Length {
  cm           | "cm"        | 40             | 6
  mm           | "mm"        | 400            | 60
  inch         | "in"        | 16             | 2.4
}

// The steps that people round lengths to, coarsest first.
pub data Rulers {
  own_steps: List<Length>,        // those of a ruler in this unit
  converted_steps: List<Length>,  // whole and half inches that were converted to this unit
  grain: Length,                  // A converted length may be written to the nearest one of these.
}

// The metric units' grain is a millimeter. Inches aren't converted, and so are exact.
pub table rulers(unit: Unit) -> Rulers {
  :cm   => Rulers { own_steps: [1, 0.5], converted_steps: [2.54, 1.27], grain: 0.1 }
  :mm   => Rulers { own_steps: [10, 5], converted_steps: [25.4, 12.7], grain: 1 }
  :inch => Rulers { own_steps: [1, 0.5, 0.25], converted_steps: [], grain: 0.01 }
}

// A centimeter, or an inch.
pub fn Rulers.whole_step(self) -> Length { @own_steps[0] }
