import ./every_job { has_released_jobs }

fn main() -> u8 {
  if has_released_jobs(:late_leviathan) { 0 } else { 1 }
}
