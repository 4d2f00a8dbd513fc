// The cells that a student can edit, and how each is written.
import ./layer { Layer }

pub table LayerField | title: Str  | unit: Str | meaning: Str {
  label              | "Layer"     | ""        | "The layer's name. The top row is at the surface."
  soil               | "Soil"      | ""        | "Sand springs all the way back. Clay keeps most of any new squeeze."
  thickness          | "Thickness" | "m"       | "A clay that's twice as thick squeezes twice as far, four times as slowly."
  stiffness          | "Stiffness" | "MPa"     | "Stiffness under a new load. Soft clay is 2 to 5, and sand 50 to 250."
  drainage           | "Drainage"  | "m²/yr"   | "How fast water gets out (cv). Clay is 0.5 to 10, and sand 100000."
  rebound            | "Rebound"   | "%"       | "How much of a clay's squeeze can spring back. It's often 5 to 20."
  preload            | "Preload"   | "m"       | "The drop in water level that this clay had borne before the first year."
}

pub fn LayerField.applies_to(self, layer: Layer) -> Bool {
  layer.soil is :clay or self is not :rebound | :preload
}

pub fn LayerField.text(self, layer: Layer) -> Text {
  match self {
    :label => layer.name
    :soil => layer.soil.name
    :thickness => layer.thickness.text().without_trailing_zeros()
    :stiffness => layer.stiffness.text().without_trailing_zeros()
    :drainage => layer.drainage.text().without_trailing_zeros()
    :rebound => "{layer.rebound}"
    :preload => layer.preload.text().without_trailing_zeros()
  }
}
