// The colors of the sea and the ice under each sky.
import ../levels/plan { Sky }

pub data Palette {
  shallows: Literal,
  deeps: Literal,
  slush: Literal,
  snow: Literal,
  shaded_snow: Literal,
  wall: Literal,
  glint: Literal,
}

pub fn palette_of(sky: Sky) -> Palette {
  match sky {
    :day => Palette {
      shallows: "#1583ad",
      deeps: "#0a3f6b",
      slush: "#a9dcf2",
      snow: "#ffffff",
      shaded_snow: "#d9edf9",
      wall: "#7cc6e6",
      glint: "#c9f3ff",
    }
    :dusk => Palette {
      shallows: "#76559c",
      deeps: "#29255a",
      slush: "#f2b9c6",
      snow: "#fff3e6",
      shaded_snow: "#f0d3e4",
      wall: "#b197d6",
      glint: "#ffc79a",
    }
    :night => Palette {
      shallows: "#0e3552",
      deeps: "#050f26",
      slush: "#6fa3c4",
      snow: "#e6f7f7",
      shaded_snow: "#b2cdea",
      wall: "#5b93c2",
      glint: "#9dffd9",
    }
  }
}
