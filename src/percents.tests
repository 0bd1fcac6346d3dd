import ./readers

test "a percentage that's out of range or could be misread is refused" {
  typed = each("", "%", "100.01", "101", "1.234", "-5", "12,5", ".5", "5.", "5%%", "%5", "$5")
  expect read(typed) is none
}

expect read("9223372036854775807") is none

test "every percentage reads back from its figures, and from its words" {
  for percent in 0..=10_000 {
    typed = "{percent / 100}.{(percent % 100).zero_pad(2)}"
    expect read(typed) == percent and read("{typed}%") == percent

    figures = typed.trim_end_chars("0").trim_suffix(".") + "%"
    expect in_figures(percent) == figures and read(figures) == percent

    words = in_words(percent).strip_suffix(" percent ({figures})") else panic("the figures differ")
    (whole, decimals) = words.cut_text(" point ")
    digits = (decimals else "").words().map(word => "{readers.number_in(word)}").join("")
    expect "{readers.number_in(whole)}.{digits}".trim_suffix(".") + "%" == figures
  }
}
