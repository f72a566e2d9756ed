// Examines the edits that a shop's staff can make to an order, and then uses the report as data.
import unsafe_together

const order = """
  field status: 'open' | 'shipped' | 'canceled'
  field address: optional text
  field paid_cents: 0 to 1_000_000
  field refunded_cents: 0 to 1_000_000
  field is_gift: flag

  constraint no_overrefund: refunded_cents <= paid_cents
  constraint deliverable: status == 'shipped' implies has address

  operation ship when status == 'open': set status to 'shipped'
  operation cancel when status == 'open': set status to 'canceled'
  operation forget_address: remove address
  operation refund(cents: 100 to 50_000): increment refunded_cents by cents
  operation mark_as_gift: set is_gift to true
  """

fn main() {
  report = unsafe_together.analyze(order)
  Console.print("{report}\n")

  for pair in report.pairs {
    if pair.verdict is :safe { continue }
    Console.print("To protect {pair.one} with {pair.other}: {pair.fields_to_compare.join(", ")}")
  }
}
