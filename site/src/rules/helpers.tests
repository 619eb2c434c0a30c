// Tests write a filled cell as "#" and a blank one as ".".
pub fn line_of(text: Str) -> List<Bool> { text.bytes.map(letter => letter == '#') }
