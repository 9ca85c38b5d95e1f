// Random numbers for the scripts in this folder.

import random

// A number from 1 to 2^bits, which is as likely to have few digits as many.
pub fn any_up_to(bits: Int, edit rng: random.Rng) -> Int { 1 + rng.below(1 << rng.below(bits + 1)) }
