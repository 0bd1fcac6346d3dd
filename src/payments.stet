// Splits an amount into dated payments, and writes them out.
import time { Date }
import ./amounts { Money }
import ./arithmetic { are_due_from, coins_of, is_split, is_too_small, overruns }
import ./dates

pub const max_count = 360

pub type PaymentCount = Int where 1 <= it <= max_count
pub type Interval = weekly | monthly | quarterly

// Whether an amount is shared out in cents or pence, or in whole dollars, euros or pounds.
pub type Rounding = exact | round

pub data Payment { amount: Money, due: Date }

// A single payment is the whole amount, even if that's only cents.
pub fn has_zero_payment(total: Money, count: PaymentCount, rounding: Rounding) -> Bool {
  claim result == is_too_small(coins_of(total), count, rounding)

  if rounding is :round and count > 1 { total.units < count } else { total.in_coins() < count }
}

pub fn ends_too_late(first: Date, interval: Interval, count: PaymentCount) -> Bool {
  claim result == overruns(first, interval, count)

  due_date(first, interval, count - 1) is none
}

// Returns none if a payment would be zero, or due after 9999.
pub fn split(
  total: Money,
  count: PaymentCount,
  rounding: Rounding,
  interval: Interval,
  first: Date,
) -> List<Payment>? {
  claim (result is none)
    == (is_too_small(coins_of(total), count, rounding) or overruns(first, interval, count))
  claim if result is some(payments) {
    payments.size == count
      and is_split(payments, total, rounding)
      and are_due_from(payments, first, interval)
  }

  if has_zero_payment(total, count, rounding) { return none }
  to_share = if rounding is :round { i128(total.units) } else { total.in_coins() }
  (least, spare) = (to_share / count, to_share % count)
  var payments = List<Payment>()
  for at in 0..count {
    invariant payments.size == at and are_due_from(payments, first, interval)
    invariant payments.sum(payment => coins_of(payment.amount)) == match rounding {
      :exact => least * at + min(at, spare)
      :round => (least * at + min(at, spare)) * 100 + if at > 0 { total.coins } else { 0 }
    }

    invariant every done, payment in payments {
      payment.amount
        == amount_for(if done < spare { least + 1 } else { least }, done, total, rounding)
    }

    amount = amount_for(if at < spare { least + 1 } else { least }, at, total, rounding)
    payments.push(Payment { amount, due: try due_date(first, interval, at) })
  }

  payments
}

// `round` never changes a due date.
pub proof fn round_keeps_the_dates(
  total: Money,
  count: PaymentCount,
  interval: Interval,
  first: Date,
) {
  claim if split(total, count, :round, interval, first) is some(rounded) {
    split(total, count, :exact, interval, first) is some(plain)
      and plain.size == rounded.size
      and every at, payment in rounded { payment.due == plain[at].due }
  }
}

// Round payments have to add up too, so the first takes any cents that the total has.
fn amount_for(share: i128, at: Int, total: Money, rounding: Rounding) -> Money {
  match rounding {
    :exact => Money.of_coins(total.currency, share)
    :round => Money { ..total, units: Int(share), coins: if at == 0 { total.coins } else { 0 } }
  }
}

// Each date counts from the first, so that a short month doesn't shorten those after it.
fn due_date(first: Date, interval: Interval, at: Int) -> Date? {
  require 0 <= at < max_count
  claim (result is none) == overruns(first, interval, at + 1)
  claim if result is some(due) { arithmetic.is_due(due, first, interval, at) }

  match interval {
    :weekly => first.plus_days(7 * at)
    :monthly => first.plus_months(at)
    :quarterly => first.plus_months(3 * at)
  }
}

// Returns a line for each payment, and one for the total.
pub fn write(payments: [Payment], total: Money) -> Text {
  var text = ""
  for at, payment in payments {
    (amount, due) = (payment.amount.in_figures(), dates.write(payment.due))
    text += "Payment {at + 1} of {payments.size}: {amount}, due {due}\n"
  }

  text + "Total: {total.in_figures()}"
}
