test "a window of squares is drawn with a polygon for each" {
  svg = output(Options { order: 4, width: 4.0, height: 2.0, slide: none })
  expect svg.starts_with(`<svg xmlns="http://www.w3.org/2000/svg" width="96" height="48">`)
  expect svg.count("<polygon") == 8
  expect svg.contains("points='96.00,48.00 96.00,24.00 72.00,24.00 72.00,48.00'")
}

test "a slide adds a ribbon and its flips" {
  svg = output(Options { width: 12.0, height: 12.0, slide: 0.25 })
  expect svg.contains("#d1495b") and svg.contains("#ff9f1c")
}

fn run(words: [Str]) -> Text { output(cli.parse<Options>("demo", words)) }

test "a panel is drawn with the pieces of its cut tiles picked out" {
  svg = run([
    "--order",
    "4",
    "--outline",
    "0,0 2,0 2,1 0,1",
    "--hole",
    "0.25,0.25 0.75,0.25 0.5,0.75",
  ])
  expect svg.starts_with(`<svg xmlns="http://www.w3.org/2000/svg" width="144" height="120">`)
  expect svg.count("<polygon") == 2 and svg.count("<path") == 1
  expect svg.contains("M60.00,54.00 66.00,66.00 54.00,66.00Z' fill='#d67fc0'")
}

test "a slide adds a ribbon and its flips to a panel too" {
  svg = run(["--outline", "-9,-9 9,-9 0,9", "--slide", "0.3"])
  expect svg.contains("#d1495b") and svg.contains("#ff9f1c")
}

test "a slide with a count draws just the flips that were made" {
  place: List<Str> = each(["--x", "30"], ["--outline", "20,0 29,0 25,9"])
  slide = place + ["--slide", "0.5"]
  expect run(slide + ["--count", "1"]).count("#ff9f1c") == 1
  expect run(slide + ["--count", "100000"]) == run(slide)
  expect run(slide + ["--count", "0"]) fails :bad_count
}

test "a cut list is printed as a table" {
  room = ["--outline", "0,0 20,0 20,8 9,8 9,15 0,15", "--hole", "3,3 6,3 6,5 3,5"]
  expect run(room + ["--order", "5", "--cut-list"]).lines() == [
    "      angle       whole         cut        area",
    "    36.0000          79          44     60.4409",
    "    72.0000         135          62    156.5591",
  ]
}

test "a ring that can't be read or makes no panel is refused" {
  expect cli.parse<Options>("demo", ["--outline", each("0,0 1 2,2", "0,0 1,x 2,2")]) fails _
  expect run(["--outline", "0,0 1,0 0,0"]) fails :too_few_points(:outline)
}
