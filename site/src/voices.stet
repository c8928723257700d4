// The car's sounds, and how loud each is at any moment.
import math { pi }

import ./windshield { Windshield }

// Each is the same hiss, heard through a filter with this pitch and this sharpness.
pub table Voice | hertz: F64 | sharpness: F64 {
  street        | 90.0       | 1.0
  rain          | 2200.0     | 0.6
  wipers        | 380.0      | 3.0
  breath        | 950.0      | 1.6
}

pub fn Voice.loudness(self, windshield: Windshield) -> F64 {
  match self {
    :street => 0.3
    :rain => 0.2
    :wipers => 0.45 * windshield.outside.wipers.pace()
    :breath => 0.35
      * (windshield.inside.breaths.map(breath => (pi * breath.progress().sqrt()).sin()).max()
        else 0.0)
  }
}
