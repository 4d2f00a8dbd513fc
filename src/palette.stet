// The colors that mean the same thing on every page.
import extra/tui { Color, Style }
import ./layer { Soil }

pub const muted = Style { dim: true }
pub const strong = Style { bold: true }
pub const alarm = Style { color: :red, bold: true }

const scenario_colors: [Color; 6] = [:red, :cyan, :green, :magenta, :yellow, :blue]

pub fn scenario(index: Size) -> Style {
  Style { color: scenario_colors[index % scenario_colors.size] }
}

pub table soil(kind: Soil) -> Style {
  :sand => Style { color: :yellow }
  :clay => Style { color: :magenta }
}
