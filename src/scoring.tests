import ./key_file
import ./model { Sheet }

test "the estimate is within two millionths of a species when a trait has over 16 choices" {
  values = List.filled_by(each(17, 19, 23), number => "v{number}")
  sheet = Sheet {
    traits: ["Host"],
    species: ["All", "Two", "Blank", "Left out"],
    cells: [[values], [["v1", "v2"]], [[]], [["v1"]]],
  }

  error =
    sheet.expected_left([0, 1, 2], 0) - expected_left(key_file.parse(sheet.csv()), [0, 1, 2], 0)
  expect 0.0 < error < 2e-6
}

test "a range of over 16 hundredths is rounded as slightly, and a blank draws on the whole table" {
  sheet = Sheet {
    traits: ["Width [mm]"],
    species: ["Wide", "Narrow", "Blank", "Left out"],
    cells: [[["1-1.{each(16, 18, 22)}"]], [["1.1-1.3"]], [[]], [["3.1"]]],
  }

  error =
    sheet.expected_left([0, 1, 2], 0) - expected_left(key_file.parse(sheet.csv()), [0, 1, 2], 0)
  expect 0.0 < error < 2e-6
}
