// The names that tell objects, materials and cases apart.
import error
import unicode

// ## Any name
// Text that's pasted from a document often has characters that can't be seen. If those made a name
// new, an object could get a second allowance, or be kept from one "wool" and shown with another.
pub type PlainName = Text
  where is_plain(it), "can't have extra or unusual spaces, unseen characters or detached accents"

fn is_plain(name: Str) -> Bool {
  name.chars.all(char => unicode.is_printable(char) and not is_unseen(char))
    and name == unicode.words(name).join(" ")
    and name == unicode.nfc(name)
}

fn is_unseen(char: Char) -> Bool { unicode.is_default_ignorable(char) or blanks.has(char) }

// These are drawn as nothing, though Unicode counts them as ordinary symbols, letters and marks.
const blanks: List<Char> = [
  '\u{2800}',   // braille pattern blank
  '\u{fffc}',   // stands for a picture in pasted text
  '\u{13441}',  // Egyptian hieroglyph full blank
  '\u{13442}',  // Egyptian hieroglyph half blank
  '\u{16fe4}',  // Khitan small script filler
  '\u{1d159}',  // musical symbol null notehead
]

// Returns it in lower case, with ss for ß, σ for ς and its ligatures spelled out. `name_key` spells
// out all of the Latin ones but these five. NFKC of the whole name would also turn m² into m2.
fn folded(name: Str) -> Text {
  var spelling = unicode.name_key(name)
  for ligature in ["ĳ", "ǆ", "ǉ", "ǌ", "ǳ"] {
    spelling = spelling.replace(ligature, unicode.nfkc(ligature))
  }

  spelling
}

// ## Materials
// A name on the museum's list of materials. It has only a length, since the list may have names
// from before there were rules on their spelling.
pub type Material = Text where 1 <= it.char_count() <= 60

// A new material has to be plain, have a Material's length and be folded. This tests the first two
// as a request is read, and `new_material` tests the last. If that were a `where` too, it would be
// reported ahead of the request's other faults, such as an unknown field.
pub type ProposedMaterial = PlainName
  where Material.of(it) is not none, "must have 1 to 60 characters"

// Returns the name to put on the list, or fails with a 400 about `field`.
pub fn new_material(name: ProposedMaterial, field: Str) -> Material {
  if name != folded(name) {
    refusal = error.bad_request("must be in lower case, with ss for ß, σ for ς and no ligatures")
    fail error.with_field(refusal, field)
  }

  name
}

// ## Accession numbers
// Two accession numbers are the same if they have the same key. Turkish pairs ı with I and i with
// İ, so all four are one letter here. Folding leaves ı alone, and makes İ an i with a second dot.
pub fn number_key(number: Str) -> Text {
  var key = "", is_on_i = false
  for char in unicode.nfd(folded(number)).replace("ı", "i").chars {
    // An accent leaves `is_on_i` as it was, since the second dot needn't come straight after its i.
    // NFD puts a mark below first, so İ with a dot below is an i, that dot and then the one above.
    if unicode.category(char) != :nonspacing_mark { is_on_i = char == 'i' }
    if not (is_on_i and char == dot_above) { key.push_char(char) }
  }

  unicode.nfc(key)
}

const dot_above: Char = '\u{307}'
