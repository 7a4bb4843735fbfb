import ./length
import ./shorthand

// The ray's height at each part, in millimeters, when the unknown gap is `gap`.
fn heights(line: Str, gap: Str = "0") -> Text {
  layout = shorthand.parse(line)
  known = Surd.of(length.read(gap))
  follow(Rail.of(layout), Slide.of(layout))
    .map(ray => length.text(ray.at(known).height.rounded()))
    .join(" ")
}

expect heights("O 150 L+100 80 A12 220 S") == "150 110 0"
expect heights("O@40 100 L+100 80 A12 220 S") == "100 100 100"
expect heights("O 100 L-100 50 S") == "100 200"
expect heights("O 150 L+100 80 A12 ? S", "420") == "150 110 -100"
expect heights("O ? L+100 S@450", each("150", "300")).ends_with(" 0")

expect heights("O 10 L-20 ? L+100 5 L+30 L+75@450 40 S", "123.5")
  == heights("O 10 L-20 123.5 L+100 5 L+30 L+75@450 40 S")
