// Equipment for the rules' tests.
import ./equipment { Amount, Equipment, Monitor, Workstation }

pub fn tower(memory_gb: Amount, graphics_memory_gb: Amount = 24) -> Equipment {
  :workstation(Workstation { cpu_cores: 16, memory_gb, storage_gb: 1000, graphics_memory_gb })
}

pub fn panel() -> Equipment {
  :monitor(Monitor { screen_inches: 27, width_px: 3840, height_px: 2160, has_stand: true })
}
