// A roll of fabric, and how far from the approved shade an order lets it be.

pub type Meters = Decimal(1)

// A form shows the message that follows each `where`.
pub type Length = Meters where 0 < it <= 9_999, "Enter a length from 0.1 to 9,999 meters."

pub type Label = Text
  where not it.is_blank() and it.char_count() <= 20, "Enter a label of up to 20 characters."

// How much lighter (plus) or darker (minus) a cutting is than the approved shade.
pub type Shade = Int where -999 <= it <= 999, "Enter a whole number from -999 to 999."

pub type Allowance = Int where 0 <= it <= 999, "Enter a whole number from 0 to 999."

// `distance` is how far a roll may be from the approved shade, and `spread` from another roll.
pub data Limits { distance: Allowance, spread: Allowance }

// `times_measured` tells a new measurement from the last one, even if its number is the same.
pub data Roll { key label: Label, meters: Length, shade: Shade? = none, times_measured: Int = 0 }

pub fn total_meters(rolls: [Roll]) -> Meters { rolls.sum(roll => roll.meters) }

pub fn are_measured(rolls: [Roll]) -> Bool {
  claim result == every roll in rolls { roll.shade is not none }

  rolls.all(roll => roll.shade is not none)
}

// A measurement or a check-in names its roll by the label.
pub spec fn labels_differ(rolls: [Roll]) -> Bool {
  every later in 0..rolls.size {
    every earlier in 0..later { rolls[earlier].label != rolls[later].label }
  }
}
