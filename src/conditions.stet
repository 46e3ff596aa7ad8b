// The measures that conservators record.

// ## Materials
// A name from the museum's list of materials.
pub type Material = Text where 1 <= it.char_count() <= 60
