// Whether the heading's words stand out from what's behind them. A test can't read the page's own
// pixels, so this works from the style sheets.
import colors { Color }
import palette

const page_styles: Str = embed "../../style.css"
const heading_styles: Str = embed "heading.css"

// What a sheet gives a property in the first rule for this selector, with a variable looked up.
fn declared(sheet: Str, selector: Str, property: Str) -> Text {
  (_, some(rule)) = sheet.cut_text("\n{selector} \{") else panic("there's no rule for {selector}")
  (_, some(rest)) =
    rule.cut('}').0.cut_text(" {property}: ") else panic("{selector} has no {property}")
  value = rest.cut(';').0
  variable = value.strip_prefix("var(") else return value
  declared(page_styles, ":root", variable.cut(')').0)
}

// How a color such as `#b9d3e0` or `rgb(4 18 36 / 0.78)` looks over another. Anything else, such as
// a gradient, may hide nothing.
fn laid_over(behind: [u8; 3], paint: Str) -> Color {
  if paint.starts_with("#") {
    return colors.parse(paint) else panic("{paint} isn't a color")
  }

  numbers = paint.strip_prefix("rgb(")?.strip_suffix(")") else "0 0 0 / 0"
  [red, green, blue, alpha] =
    numbers.words().list().filter_map(word => word.to_float()) else panic("{paint} isn't a color")
  mixed = List.filled_by(
    3,
    k => u8(([red, green, blue][k] * alpha + F64(behind[k]) * (1 - alpha)).to_int_clamped(0, 255)),
  )
  colors.rgb(mixed[0], mixed[1], mixed[2])
}

// WCAG asks this much of small text.
fn expect_legible_over(sea: [u8; 3]) {
  backing = laid_over(sea, declared(heading_styles, "header", "background"))
  for ink in [declared(page_styles, "main", "color"), declared(heading_styles, ".key", "color")] {
    expect palette.contrast(laid_over(sea, ink), backing) >= 4.5
  }
}

test "the caption and the key can be read over a gold larva" {
  expect_legible_over([0xff, 0xce, 0x59])
}

test "the caption and the key can be read over any color" (sea: [u8; 3]) {
  expect_legible_over(sea)
  expect_legible_over([255, 255, 255])
}
