// Saved text that can't be read.
import ./nights { Night }

// `lost` has the nights that the text names and that start afresh.
pub data Damage { text: Text, lost: List<Night> }

// All the damage together. `is_total` says that no night has anything to carry on with.
pub data DamageReport { damage: Damage, is_total: Bool }
