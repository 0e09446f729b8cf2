// The sizes on offer. Processor speed is in millicores, and disk speed in operations per second.
import json { Json }

// From the cheapest to the largest.
pub table DatabaseSize | cents_per_hour: Int | cpu_baseline: Int | cpu_peak: Int
    | disk_baseline: Int | disk_peak: Int {
  nano   | 1  | 100   | 1_000 | 100   | 1_000
  micro  | 2  | 200   | 2_000 | 250   | 3_000
  small  | 4  | 400   | 2_000 | 500   | 3_000
  medium | 8  | 800   | 4_000 | 1_000 | 6_000
  large  | 16 | 1_600 | 4_000 | 2_000 | 6_000
  xlarge | 32 | 3_200 | 8_000 | 4_000 | 12_000
}

pub DatabaseSize is Json

// What a customer has chosen for a database.
pub data Plan { size: DatabaseSize, overdraft: Bool }
