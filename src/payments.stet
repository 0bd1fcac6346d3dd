// Splits an amount into dated payments, and writes them out.
import time { Date }
import ./amounts { Money }
import ./arithmetic { are_due_from, coins_of, is_fair_split, overruns }
import ./dates

pub const max_count = 360

pub type PaymentCount = Int where 1 <= it <= max_count
pub type Interval = weekly | monthly | quarterly
pub data Payment { amount: Money, due: Date }

pub fn has_zero_payment(total: Money, count: PaymentCount) -> Bool { total.in_coins() < count }

pub fn ends_too_late(first: Date, interval: Interval, count: PaymentCount) -> Bool {
  claim result == overruns(first, interval, count)

  due_date(first, interval, count - 1) is none
}

// Returns none if a payment would be zero, or due after 9999.
pub fn split(total: Money, count: PaymentCount, interval: Interval, first: Date) -> List<Payment>? {
  claim (result is none) == (coins_of(total) < count or overruns(first, interval, count))
  claim if result is some(payments) {
    payments.size == count
      and is_fair_split(payments, total)
      and are_due_from(payments, first, interval)
  }

  if has_zero_payment(total, count) { return none }
  (least, spare) = (total.in_coins() / count, total.in_coins() % count)
  var payments = List<Payment>()
  for at in 0..count {
    invariant payments.size == at and are_due_from(payments, first, interval)
    invariant payments.sum(payment => coins_of(payment.amount)) == least * at + min(at, spare)
    invariant every done, payment in payments {
      payment.amount.currency == total.currency
        and coins_of(payment.amount) == if done < spare { least + 1 } else { least }
    }

    amount = Money.of_coins(total.currency, if at < spare { least + 1 } else { least })
    payments.push(Payment { amount, due: try due_date(first, interval, at) })
  }

  payments
}

// Each date counts from the first, so that a short month doesn't shorten those after it.
fn due_date(first: Date, interval: Interval, at: Int) -> Date? {
  require 0 <= at < max_count
  claim (result is none) == overruns(first, interval, at + 1)
  claim if result is some(due) { arithmetic.is_due(due, first, interval, at) }

  match interval {
    :weekly => first.plus_days(7 * at)
    :monthly => first.plus_months(at)
    :quarterly => first.plus_months(3 * at)
  }
}

// Returns a line for each payment, and one for the total.
pub fn write(payments: [Payment], total: Money) -> Text {
  var text = ""
  for at, payment in payments {
    (amount, due) = (payment.amount.in_figures(), dates.write(payment.due))
    text += "Payment {at + 1} of {payments.size}: {amount}, due {due}\n"
  }

  text + "Total: {total.in_figures()}"
}
