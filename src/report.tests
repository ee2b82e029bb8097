import /test/random_houses { random_house }

test "no table shows a combination as unsettled that was counted as settled" (seed: u32, size: u8) {
  set_time_limit(120s)
  home = random_house(seed, :ordinary, 5 + size % 3)
  for passes in 3..=7 {
    study = Survey.new(home, passes) else panic("this shower has water")
    total = study.tally_all()
    rows = behavior(study, total).lines().filter(line => line.starts_with("  f"))
    expect rows.count(row => row.ends_with("unsettled")) <= total.unsettled
    expect rows.count(row => row.ends_with("scalds")) <= total.scalding
  }
}
