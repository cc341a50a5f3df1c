// A patch of one of the map's colors, for a legend.
import shading { Rgb }

pub view Swatch(color: Rgb) {
  shown = color.to_srgb() * 255

  <span
    class="swatch"
    style.background-color="rgb({shown.r.round()} {shown.g.round()} {shown.b.round()})"
  ></span>
}
