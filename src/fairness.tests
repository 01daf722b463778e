import ./samples { member, season_of, talk }
import ./season { Member }
import ./shares

// Ann scores 240, Bo 20 and Cy nothing. An institute's first talk costs 100, and its second 300.
fn one_talk() -> Season {
  ann = Member { ..member("Ann"), service_months: 12 }
  bo = Member { ..member("Bo"), service_months: 1 }
  season_of([talk("A")], [ann, bo, member("Cy", "DESY"), member("Di", "DESY", [])])
}

fn passes(speaker: Size, prices: TotalPrices) -> Bool {
  confirms_best_total(one_talk(), shares.divide(one_talk(), 1), [speaker], prices)
}

fn prices_for_ann() -> TotalPrices {
  base = Prices { talks: [-80], members: [220, 0, 0, 0], empty_talk: -80 }
  TotalPrices { base, institutes: [100, 100] }
}

test "the check accepts the best speaker, with prices that show it" {
  expect passes(0, prices_for_ann())
}

test "the check refuses prices that break any one of its conditions" {
  good = prices_for_ann().base
  (base, institutes) = each<(Prices, List<Int>)>(
    (Prices { ..good, empty_talk: -79 }, [100, 100]),
    (Prices { ..good, members: [221, 0, 0, 0] }, [100, 100]),
    (Prices { ..good, members: [220, 0, 0, 1] }, [100, 100]),
    (good, [100, 101]),
    (good, [100, 79]),
    (Prices { ..good, talks: [-79] }, [99, 100]),
    (Prices { ..good, members: [220, 0, 0] }, [100, 100]),
  )

  expect not passes(0, TotalPrices { base, institutes })
}

test "a weaker speaker doesn't pass by a price on the member who was passed over" {
  expect not passes(each(1, 2), prices_for_ann())
}
