// A patch of one shade, which whoever shows it gives a size.
import ./rules/color { Shade }

pub view Swatch(shade: Shade, ...span) {
  <span
    class="swatch"
    style.background-color="rgb({shade.red} {shade.green} {shade.blue})"
    ...
  ></span>
}
