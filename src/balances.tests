import ./meter { Terms }

// The balances of a nano that was registered when the list of sizes gave it other terms.
pub fn on_earlier_terms(terms: Terms) -> Balances {
  Balances {
    plan: Plan { size: :nano, overdraft: terms.may_borrow },
    cpu: Meter(terms, 0),
    disk: Meter(terms, 0),
  }
}
