test treated_pace {
  :grass, :graze, 0  => 800
  :grass, :graze, 1  => 350
  :grass, :graze, 2  => 200
  :brush, :thin, 0   => 1800
  :brush, :thin, 2   => 1200
  :timber, :thin, 9  => 600
  :timber, :clear, 0 => fireproof
  :timber, :clear, 1 => 3700
  :grass, :clear, 4  => 200
}

test "a treatment lasts for as many years as it's said to" {
  (cover, treatment) = (each(Cover.grass, :brush, :timber), each(Treatment.graze, :thin, :clear))
  years = years_lasting(cover, treatment)
  expect treated_pace(cover, treatment, years - 1) > cover.pace
  expect treated_pace(cover, treatment, years) == cover.pace
}
