// The short names that people choose for teams, components and layers. They're safe in a URL, and
// have no slash, which separates the steps of a layer's path.
const slug_bytes = ascii_set("abcdefghijklmnopqrstuvwxyz0123456789-_")

pub fn is_slug(text: Str) -> Bool {
  1 <= text.size <= 40 and text.bytes.all(b => slug_bytes.has(b))
}

pub type Slug = Text where is_slug(it), "must be 1 to 40 of a-z, 0-9, - and _"

expect is_slug("pix-button_2")
expect not is_slug(each("", "a/b", "Pix", "botão", "a".repeat(41)))
