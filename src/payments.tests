fn schedule_for(
  typed: Str,
  count: PaymentCount,
  interval: Interval,
  first: Str,
  rounding: Rounding = :exact,
) -> Text? {
  total = amounts.read_money(typed, :dollars) else panic("it's an amount")
  write(
    try split(total, count, rounding, interval, dates.read(first) else panic("it's a date")),
    total,
  )
}

fn due_dates(count: PaymentCount, interval: Interval, first: Str) -> List<Text>? {
  lines = try schedule_for("1,000", count, interval, first)
  lines.lines().filter_map(line => line.cut_text(", due ").1.map(due => Text(due)))
}

expect schedule_for("1,000", 3, :monthly, "2027-01-31") == """
  Payment 1 of 3: $333.34, due January 31, 2027
  Payment 2 of 3: $333.33, due February 28, 2027
  Payment 3 of 3: $333.33, due March 31, 2027
  Total: $1,000.00
  """

expect schedule_for("2,499.99", 1, :monthly, "2027-12-31")
  == "Payment 1 of 1: $2,499.99, due December 31, 2027\nTotal: $2,499.99"

expect due_dates(3, :quarterly, "2027-11-30")
  == ["November 30, 2027", "February 29, 2028", "May 30, 2028"]

expect due_dates(3, :weekly, "2027-11-30")
  == ["November 30, 2027", "December 7, 2027", "December 14, 2027"]

expect due_dates(2, :monthly, "2100-01-29") == ["January 29, 2100", "February 28, 2100"]

test "no payment is zero" {
  expect schedule_for("0.03", 3, :weekly, "2027-01-01") is not none
  expect schedule_for(each("0.02", "0"), 3, :weekly, "2027-01-01") is none
}

fn round_amounts(typed: Str, count: PaymentCount) -> Text? {
  text = try schedule_for(typed, count, :monthly, "2027-01-31", :round)
  text.lines()[..count].map(line => line.cut('$').1?.cut_text(", due ").0 else "").join(" ")
}

test "round payments are whole, and spare dollars go to the earliest" {
  expect round_amounts("1,000", 3) == "334.00 333.00 333.00"
  expect round_amounts("1,001", 3) == "334.00 334.00 333.00"
  expect round_amounts("3", 3) == "1.00 1.00 1.00"
}

test "the first round payment takes the amount's cents" {
  expect round_amounts("1,000.50", 3) == "334.50 333.00 333.00"
  expect round_amounts("1,001.99", 3) == "334.99 334.00 333.00"
  expect round_amounts("3.01", 3) == "1.01 1.00 1.00"
  expect round_amounts("0.50", 1) == "0.50"
  expect round_amounts("9,223,372,036,854,775,807.99", 1) == "9,223,372,036,854,775,807.99"
  expect round_amounts("9,223,372,036,854,775,807.99", 2)
    == "4,611,686,018,427,387,904.99 4,611,686,018,427,387,903.00"
}

test "no round payment is zero" {
  expect round_amounts(each("2.99", "2", "0.03", "0"), 3) is none
  expect round_amounts("1.99", 2) is none and round_amounts("0", 1) is none
}

test "the last payment can be due on the last day of 9999, and no later" {
  cases: List<(Interval, Text, Text)> = [
    (:weekly, "9999-12-17", "9999-12-18"),
    (:monthly, "9999-10-31", "9999-11-01"),
    (:quarterly, "9999-06-30", "9999-07-01"),
  ]
  (interval, latest, too_late) = each(cases)
  expect due_dates(3, interval, latest) is not none and due_dates(3, interval, too_late) is none
}

// Reads "$1,000.50" in hundredths.
fn coins_in(figures: Str) -> i128 {
  i128.parse(figures.bytes.filter(byte => byte.is_digit()).utf8_lossy()) catch _ {
    panic("{figures} has no digits")
  }
}

test "the printed payments add up to the printed total" (
  total: Money,
  count: PaymentCount,
  rounding: Rounding,
) {
  first = dates.read("2027-01-31") else panic("it's a date")
  payments = split(total, count, rounding, :monthly, first)
  least = if rounding is :round and count > 1 { 100 } else { 1 }
  expect (payments is none) == (coins_in(total.in_figures()) < least * count)

  text = write(payments else return, total)
  lines = text.lines()
  expect lines.size == count + 1 and lines[count] == "Total: {total.in_figures()}"
  var sum: i128 = 0
  for at, line in lines[..count] {
    rest = line.strip_prefix("Payment {at + 1} of {count}: {total.currency.symbol}")
      else panic("{line} starts wrongly")
    sum += coins_in(rest.cut_text(", due ").0)
  }

  expect sum == coins_in(total.in_figures())
}
