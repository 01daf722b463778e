import ./invitations
import ./model { all_plans, rank, worth }
import ./samples { in_situation, random_season }

test "prices that pass the check are found for each best plan, and for no other" {
  for seed in 0..40 {
    small = random_season(u64(seed), 3, 6)
    plans = all_plans(small)
    for plan in plans {
      (filled, total) = worth(small, plan)
      rivals = plans.map(rival => worth(small, rival)).filter(rival => rival.0 == filled)
      divided = shares.divide(small, filled)
      prices = find_prices(small, eligible_pairings(small), divided, plan, invitation: 0)
      expect fairness.confirms_best_total(small, divided, plan, prices)
        == rivals.all(rival => rival.1 <= total)
    }
  }
}

test "in mid-season, both checks pass for each best plan, and not for any other" {
  for seed in 0..60 {
    small = in_situation(random_season(u64(seed), 3, 6), :mid_season, u64(seed))
    pairings = eligible_pairings(small)
    plans = all_plans(small)
    for plan in plans {
      (filled, kept, total) = rank(small, plan)
      rivals = plans.map(rival => rank(small, rival)).filter(rival => rival.0 == filled)
      keeps_most =
        invitations.confirms_most_kept(small, plan, find_kept_prices(small, pairings, plan))
      expect keeps_most == rivals.all(rival => rival.1 <= kept)
      if not keeps_most { continue }

      divided = shares.divide(small, filled)
      prices = find_prices(small, pairings, divided, plan, widest_gap(small, pairings))
      expect fairness.confirms_best_total(small, divided, plan, prices)
        == rivals.all(rival => rival.1 < kept or rival.2 <= total)
    }
  }
}
