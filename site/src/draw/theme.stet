// The colors of each time of day.
import ../world/level { Light }
import ./color { Color }

pub data Theme {
  sky: Color,
  haze: Color,
  shadow: Color,
  pale_tile: Color,
  dark_tile: Color,
  // How many meters away the haze hides everything.
  reach: F64 = 30.0,
  // How far every color is darkened toward the shadows', from 0 to 1.
  gloom: F64 = 0.0,
  // How long a shadow is, for each meter of height.
  shadow_length: F64,
}

pub fn Theme.at(light: Light) -> Theme {
  match light {
    :morning => Theme {
      sky: Color("#6fb7c9"),
      haze: Color("#f4f1d8"),
      shadow: Color("#2c5263"),
      pale_tile: Color("#efe8d2"),
      dark_tile: Color("#bfd2bd"),
      shadow_length: 0.6,
    }
    :noon => Theme {
      sky: Color("#2f7fd0"),
      haze: Color("#e2f1fa"),
      shadow: Color("#2f4a86"),
      pale_tile: Color("#f1e9dc"),
      dark_tile: Color("#c0cddd"),
      shadow_length: 0.4,
    }
    :sunset => Theme {
      sky: Color("#7a68ae"),
      haze: Color("#ffdcb2"),
      shadow: Color("#4d2c62"),
      pale_tile: Color("#f6dfc0"),
      dark_tile: Color("#e7bd9c"),
      shadow_length: 0.7,
    }
    :dusk => Theme {
      sky: Color("#1f2a6b"),
      haze: Color("#f5a9a0"),
      shadow: Color("#33246b"),
      pale_tile: Color("#fbe3cd"),
      dark_tile: Color("#ddb0ac"),
      gloom: 0.1,
      shadow_length: 0.5,
    }
    :night => Theme {
      sky: Color("#070a1e"),
      haze: Color("#141b3d"),
      shadow: Color("#101c55"),
      pale_tile: Color("#d5d5e2"),
      dark_tile: Color("#8f94b8"),
      reach: 20.0,
      gloom: 0.48,
      shadow_length: 0.5,
    }
  }
}

// How a color looks from `depth` meters away.
pub fn Theme.seen(self, color: Color, depth: F64) -> Color {
  color.mix(@shadow, @gloom).mix(@haze, 1.0 - @clarity(depth))
}

// This falls from 1, for the first few meters, to 0 at the end of her sight.
pub fn Theme.clarity(self, depth: F64) -> F64 {
  remaining = ((@reach - depth) / (@reach - 3.0)).clamp(0.0, 1.0)
  remaining * remaining
}
