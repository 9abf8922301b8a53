fn ends_of(text: Str) -> (Int, Int)? { parse(text).map(span => (Int(span.low), Int(span.high))) }

test ends_of {
  "0"                           => (0, 0)
  "9999.99"                     => (999_999, 999_999)
  ".5"                          => (50, 50)
  ",05"                         => (5, 5)
  "00000000000000000000014"     => (1400, 1400)
  "12–18"                       => (1200, 1800)
  "1,1 - 3"                     => (110, 300)
  "(8-)10-15(-18)"              => (800, 1800)
  "(8–)10–15"                   => (800, 1500)
  "10-15(-18)"                  => (1000, 1800)
  "(8-)10(-12)"                 => (800, 1200)
  "(10-)10-10(-10)"             => (1000, 1000)
  " ( 8 - ) 10 - 15 ( - 18,5 )" => (800, 1850)
  "(8)10-15(18)"                => (800, 1800)
  "(9-)12-16(17)"               => (900, 1700)
  "(9)12-16(-17)"               => (900, 1700)
  "(8)10"                       => (800, 1000)
  "10(12)"                      => (1000, 1200)
  " ( 8 ) 10 - 15 ( 18,5 )"     => (800, 1850)
}

test "anything but a number from 0 to 9999.99 is refused, wherever it stands" {
  bad = each("", ".", "5.", "1.234", "1,200", "1.2.3", "1 200", "1. 5", "10000", "+5", "1e2", "²")
  form = each("N", "0-N", "N-9999", "(N-)9999", "0(-N)", "(N)9999", "0(N)")
  expect parse(form.replace("N", bad)) is none
  expect parse("9".repeat(30)) is none
}

test "anything but one range is refused" {
  expect parse(each("-5", "1--2", "1-2-3", "1—2", "10 µm", "8|16", "<5")) is none
  expect parse(each("(8-10", "10(-12", "(8-)(-12)", "(1-)(2-)3", "1(-2)3")) is none
  expect parse(each("(10)", "(8)(12)", "(-8)10", "10(12-)", "(8--)10", "10(--12)", "(1-2)3"))
    is none
}

test "numbers that go down are refused" {
  expect parse(each("15-10", "1.1-1.09", "(12-)10-15", "10-15(-12)", "(8-)15-10(-18)")) is none
  expect parse(each("(12)10-15", "10-15(12)", "(8)15-10(18)")) is none
}

test "a measurement is shown in its shortest form" {
  (typed, shown) = each(
    ("14,50", "14.5"),
    (".5", "0.5"),
    ("14-14", "14"),
    ("0.00-100", "0-100"),
    ("01.05-20.10", "1.05-20.1"),
  )

  expect parse(typed)?.text() == shown
}

test "any measurement reads back from how it's shown" (span: Span) {
  expect parse(span.text()) == span
}

test "no text causes a panic" (text: Text) { _ = parse(text) }
