const tower = Workstation { cpu_cores: 16, memory_gb: 64, storage_gb: 1000, graphics_memory_gb: 24 }
const panel = Monitor { screen_inches: 27, width_px: 3840, height_px: 2160, has_stand: true }

const prices = PartPrices {
  processor: 700,
  memory_gb: 4,
  storage_gb: 0.08,
  graphics_card: 900,
  screen: 450,
  stand: 35,
}

test "equal or better equipment meets the minimums" {
  has: Equipment = :workstation(each(tower, Workstation { ..tower, memory_gb: 128 }))
  expect has.meets(:workstation(tower))
  expect parts_charge(has, :workstation(tower), prices) == 0
}

test "a monitor never stands in for a workstation, however little the line asks for" {
  empty = Workstation { cpu_cores: 0, memory_gb: 0, storage_gb: 0, graphics_memory_gb: 0 }
  expect not Equipment.monitor(panel).meets(:workstation(empty))
}

test "extra storage doesn't make up for traded memory and a weaker card" {
  has: Equipment =
    :workstation(Workstation { ..tower, memory_gb: 32, storage_gb: 4000, graphics_memory_gb: 16 })
  expect not has.meets(:workstation(tower))
  expect shortfall(has, :workstation(tower)) == Shortfall { memory_gb: 32, graphics_card: 1 }
  expect parts_charge(has, :workstation(tower), prices) == 1028
}

test "a screen that's too small in three ways is charged once" {
  has = Monitor { screen_inches: 23.8, width_px: 1920, height_px: 1080, has_stand: false }
  expect parts_charge(:monitor(has), :monitor(panel), prices) == 485
}

test "a description that leaves out a part is refused" {
  expect json.try_decode<Equipment>(`{"kind":"workstation","cpu_cores":16,"memory_gb":64}`) is none
}
