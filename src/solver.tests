import ./model { all_plans, worth }
import ./samples { random_season }

test "prices that pass the check are found for each best plan, and for no other" {
  for seed in 0..40 {
    small = random_season(u64(seed), 3, 6)
    plans = all_plans(small)
    for plan in plans {
      (filled, total) = worth(small, plan)
      rivals = plans.map(rival => worth(small, rival)).filter(rival => rival.0 == filled)
      divided = shares.divide(small, filled)
      prices = find_prices(small, eligible_pairings(small), divided, plan)
      expect fairness.passes_check(small, divided, plan, prices)
        == rivals.all(rival => rival.1 <= total)
    }
  }
}
