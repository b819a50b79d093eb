// Run this after any change to site/src/rules. test/every_job.stet does the other ships.
import ../test/every_job { has_released_jobs }

fn main() -> u8 {
  if has_released_jobs(:leviathan) { 0 } else { 1 }
}
