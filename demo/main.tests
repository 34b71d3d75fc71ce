test "a window of squares is drawn with a polygon for each" {
  svg = picture(Options { order: 4, width: 4.0, height: 2.0, slide: none }).text()
  expect svg.starts_with(`<svg xmlns="http://www.w3.org/2000/svg" width="96" height="48">`)
  expect svg.count("<polygon") == 8
  expect svg.contains("points='96.00,48.00 96.00,24.00 72.00,24.00 72.00,48.00'")
}

test "a slide adds a ribbon and its flips" {
  svg = picture(Options { width: 12.0, height: 12.0, slide: 0.25 }).text()
  expect svg.contains("#d1495b") and svg.contains("#ff9f1c")
}
