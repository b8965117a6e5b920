// Whether a roll stays, and if not, why.
import ./matching { Band }
import ./rolls { Limits, Roll }

pub table Verdict   | reason: Str {
  stays             | ""
  too_dark          | "Too dark for the approved shade"
  too_light         | "Too light for the approved shade"
  darker_than_rest  | "Darker than the rolls that stay"
  lighter_than_rest | "Lighter than the rolls that stay"
}

// There's none for a roll that hasn't been measured.
pub fn of(roll: Roll, band: Band, limits: Limits) -> Verdict? {
  claim if band.fits(limits) { (result is some(:stays)) == band.holds(roll) }

  shade = try roll.shade
  if shade < -limits.distance { return :too_dark }
  if shade > limits.distance { return :too_light }
  if shade < band.darkest { return :darker_than_rest }
  if shade > band.lightest { :lighter_than_rest } else { :stays }
}
