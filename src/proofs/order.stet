// Why the order is exact, and the term that describes the search's table.
part of order

// One event is said to have to precede another exactly when it does in every run.
pub proof fn order_is_exact(order: Order) {
  claim is_exact(order)

  precedence.order_is_exact(order.chains)
  prove every times: List<Int> {
    if order.rules is :six and order.needed.is_empty() and is_run(:five, order.links(), times) {
      is_run(:six, order.links(), times)
    }
  }
}

spec fn marks_what_is_forced(links: [Link], event: Int, row: [Bool]) -> Bool {
  row.size == 2 * links.size and every other, is_marked in row {
    (is_marked and other != event) == is_forced(:six, links, other, event)
  }
}
