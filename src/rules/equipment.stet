// What a machine contains, whether that meets a line's minimums, and what its missing parts cost.
import json { Json }
import ./money { Money, Price }

pub type Amount = Int where 0 <= it <= 100_000
pub type Inches = Decimal(1)
pub type ScreenSize = Inches where 0 <= it <= 1_000

// No field has a default, since one that an inspector forgot would be charged as missing.
pub data Workstation {
  cpu_cores: Amount,
  memory_gb: Amount,
  storage_gb: Amount,
  graphics_memory_gb: Amount,  // This is 0 if there's no graphics card.
}

pub data Monitor { screen_inches: ScreenSize, width_px: Amount, height_px: Amount, has_stand: Bool }

// This describes both what a machine contains and the least that a line accepts.
pub type Equipment = workstation(Workstation) | monitor(Monitor)

pub Equipment is Json {
  tag = :member("kind")
  is_saved = true
}

pub fn Equipment.is_same_kind(self, other: Equipment) -> Bool {
  claim result
    == ((self is :workstation(_) and other is :workstation(_))
      or (self is :monitor(_) and other is :monitor(_)))

  (self is :workstation(_)) == (other is :workstation(_))
}

pub fn Equipment.meets(self, minimums: Equipment) -> Bool {
  claim if result { @is_same_kind(minimums) }

  // A surplus of one thing never makes up for a lack of another.
  claim if self is :workstation(has) and minimums is :workstation(least) {
    result
      == not (has.cpu_cores < least.cpu_cores
        or has.memory_gb < least.memory_gb
        or has.storage_gb < least.storage_gb
        or has.graphics_memory_gb < least.graphics_memory_gb)
  }

  claim if self is :monitor(has) and minimums is :monitor(least) {
    result
      == not (has.screen_inches < least.screen_inches
        or has.width_px < least.width_px
        or has.height_px < least.height_px
        or (least.has_stand and not has.has_stand))
  }

  @is_same_kind(minimums) and shortfall(self, minimums) == Shortfall {}
}

// Sorting by this puts a machine before any that's better.
pub fn Equipment.sort_key(self) -> (Int, Int, Int, Int) {
  match self {
    :workstation(has) => (has.cpu_cores, has.memory_gb, has.storage_gb, has.graphics_memory_gb)
    :monitor(has) =>
      (has.screen_inches.units, has.width_px, has.height_px, if has.has_stand { 1 } else { 0 })
  }
}

// It's of the same kind, with no value higher and at least one lower.
pub spec fn Equipment.is_plainer_than(self, other: Equipment) -> Bool {
  other.meets(self) and not @meets(other)
}

// How many of each part a machine lacks. A part that's too weak counts as missing.
pub data Shortfall is Json {
  processor: Amount = 0,
  memory_gb: Amount = 0,
  storage_gb: Amount = 0,
  graphics_card: Amount = 0,
  screen: Amount = 0,
  stand: Amount = 0,
}

pub fn shortfall(contents: Equipment, minimums: Equipment) -> Shortfall {
  require contents.is_same_kind(minimums)

  // Finance is shown this list, so it has just what's lacking, and nothing of the other kind's.
  claim if contents is :workstation(has) and minimums is :workstation(least) {
    result.processor == (if has.cpu_cores >= least.cpu_cores { 0 } else { 1 })
      and has.memory_gb + result.memory_gb == max(has.memory_gb, least.memory_gb)
      and has.storage_gb + result.storage_gb == max(has.storage_gb, least.storage_gb)
      and result.graphics_card
        == (if has.graphics_memory_gb >= least.graphics_memory_gb { 0 } else { 1 })
      and result.screen + result.stand == 0
  }

  claim if contents is :monitor(has) and minimums is :monitor(least) {
    spec is_whole = has.screen_inches >= least.screen_inches
      and has.width_px >= least.width_px
      and has.height_px >= least.height_px
    result == Shortfall {
      screen: if is_whole { 0 } else { 1 },
      stand: if has.has_stand or not least.has_stand { 0 } else { 1 },
    }
  }

  match (contents, minimums) {
    (:workstation(has), :workstation(least)) => Shortfall {
      processor: one_if(has.cpu_cores < least.cpu_cores),
      memory_gb: max(least.memory_gb - has.memory_gb, 0),
      storage_gb: max(least.storage_gb - has.storage_gb, 0),
      graphics_card: one_if(has.graphics_memory_gb < least.graphics_memory_gb),
    }
    (:monitor(has), :monitor(least)) => Shortfall {
      screen: one_if(is_screen_smaller(has, least)),
      stand: one_if(least.has_stand and not has.has_stand),
    }
    else => panic("the kinds are the same")
  }
}

fn one_if(is_missing: Bool) -> Amount {
  if is_missing { 1 } else { 0 }
}

fn is_screen_smaller(has: Monitor, least: Monitor) -> Bool {
  has.screen_inches < least.screen_inches
    or has.width_px < least.width_px
    or has.height_px < least.height_px
}

// What a line charges for one of each missing part. A part that it doesn't price is free.
pub data PartPrices {
  processor: Price = 0,
  memory_gb: Price = 0,
  storage_gb: Price = 0,
  graphics_card: Price = 0,
  screen: Price = 0,
  stand: Price = 0,
}

pub PartPrices is Json { is_saved = true }

pub fn parts_charge(contents: Equipment, minimums: Equipment, prices: PartPrices) -> Money {
  require contents.is_same_kind(minimums)

  claim if contents is :workstation(has) and minimums is :workstation(least) {
    result
      == (if has.cpu_cores < least.cpu_cores { prices.processor } else { 0 })
        + prices.memory_gb * max(least.memory_gb - has.memory_gb, 0)
        + prices.storage_gb * max(least.storage_gb - has.storage_gb, 0)
        + (if has.graphics_memory_gb < least.graphics_memory_gb { prices.graphics_card } else { 0 })
  }

  claim if contents is :monitor(has) and minimums is :monitor(least) {
    spec is_whole = has.screen_inches >= least.screen_inches
      and has.width_px >= least.width_px
      and has.height_px >= least.height_px
    result
      == (if is_whole { 0 } else { prices.screen })
        + (if least.has_stand and not has.has_stand { prices.stand } else { 0 })
  }

  // A complete machine costs nothing, and extra parts never earn a credit.
  claim if contents.meets(minimums) { result == 0 }
  claim result >= 0

  missing = shortfall(contents, minimums)
  prices.processor * missing.processor
    + prices.memory_gb * missing.memory_gb
    + prices.storage_gb * missing.storage_gb
    + prices.graphics_card * missing.graphics_card
    + prices.screen * missing.screen
    + prices.stand * missing.stand
}
