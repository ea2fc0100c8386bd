// Cuts XML into tags and text, and refuses any piece that isn't well formed. elements.stet checks
// how the pieces nest.
import scan { Scanner }

pub table Fault  | message: Str {
  cut_short      | "the document ends too soon"
  bad_character  | "a character isn't allowed"
  bad_reference  | "an & doesn't begin a known reference, such as &amp;"
  bad_markup     | "a tag or other markup isn't well formed"
  mismatched_tag | "an end tag doesn't match the open element"
  outside_root   | "there's something outside the root element"
  doctype        | "there's a DOCTYPE"
}

// A tag that's `is_empty` ends its own element, as in <a/>.
pub data Tag { name: Str, offset: Size, attributes: Map<Text, Text>, is_empty: Bool }

pub type Token = open(Tag) | close(Str) | text(Str) | reference(Char)

const spaces = ascii_set(" \t\r\n")
const text_ends = ascii_set("<&]")

pub fn is_allowed(char: Char) -> Bool {
  Int(char) is 0x9 | 0xa | 0xd | 0x20..=0xfffd | 0x10000..=0x10ffff
}

// Skips the <?xml …?> that may open a document.
pub fn skip_declaration(edit input: Scanner) {
  input.skip_while(spaces)
  if not (input.rest.starts_with("<?xml") and spaces.has(input.rest.get(5) else 0)) { return }

  require_next(edit input, "<?xml")
  settings = read_attributes(edit input)
  in_order = ["version", "encoding", "standalone"].filter(name => settings.has(name))
  is_valid = settings.has("version")
    and settings.keys().join(" ") == in_order.join(" ")
    and settings.all((name, value) => is_valid_setting(name, value))
  if not is_valid { fail Fault.bad_markup }
  require_next(edit input, "?>")
}

fn is_valid_setting(name: Str, value: Str) -> Bool {
  match name {
    "version" => value.strip_prefix("1.")?.to_u64() is not none
    "standalone" => value is "yes" | "no"
    else => value.get(0) is some(first)
      and first.is_letter()
      and value.bytes.all(byte => byte.is_letter() or byte.is_digit() or byte is '.' | '_' | '-')
  }
}

// Skips what may be outside the root: white space, comments and processing instructions.
pub fn skip_padding(edit input: Scanner) {
  loop {
    input.skip_while(spaces)
    if not skip_aside(edit input) { return }
  }
}

// Skips a comment or a processing instruction, and returns whether there was one.
fn skip_aside(edit input: Scanner) -> Bool {
  if input.rest.starts_with("<!DOCTYPE") { fail Fault.doctype }

  if input.eat("<!--") {
    _ = input.eat_until_text("--")
    require_next(edit input, "-->")
  } else if input.eat("<?") {
    if read_name(edit input).equals_no_case_ascii("xml") { fail Fault.bad_markup }
    if not input.eat_while(spaces).is_empty() { _ = input.eat_until_text("?>") }
    require_next(edit input, "?>")
  } else {
    return false
  }

  true
}

pub fn next(edit input: Scanner) -> Token {
  while skip_aside(edit input) {}

  if input.is_at_end() { fail Fault.cut_short }
  if input.rest.starts_with("]]>") { fail Fault.bad_markup }
  if input.eat("]") { return :text("]") }
  if input.eat("&") { return :reference(read_reference(edit input)) }
  if not input.eat("<") { return :text(input.eat_until_one_of(text_ends)) }

  if input.eat("![CDATA[") {
    text = input.eat_until_text("]]>")
    require_next(edit input, "]]>")
    return :text(text)
  }

  if input.eat("/") {
    name = read_name(edit input)
    input.skip_while(spaces)
    require_next(edit input, ">")
    return :close(name)
  }

  tag = Tag {
    offset: input.offset(),
    name: read_name(edit input),
    attributes: read_attributes(edit input),
    is_empty: input.eat("/"),
  }

  require_next(edit input, ">")
  :open(tag)
}

fn read_attributes(edit input: Scanner) -> Map<Text, Text> {
  var attributes = Map<Text, Text>()
  while not input.eat_while(spaces).is_empty()
      and input.peek() is some(first)
      and starts_name(first) {
    name = read_name(edit input)
    if attributes.has(name) { fail Fault.bad_markup }
    input.skip_while(spaces)
    require_next(edit input, "=")
    input.skip_while(spaces)
    attributes[name] = read_quoted(edit input)
  }

  attributes
}

fn read_quoted(edit input: Scanner) -> Text {
  quote = if input.eat("'") { '\'' } else if input.eat("\"") { '"' } else { fail Fault.bad_markup }
  var value = ""
  loop {
    char = input.next() else fail Fault.cut_short
    if char == quote { return value }
    if char == '<' { fail Fault.bad_markup }
    value.push_char(if char == '&' { read_reference(edit input) } else { char })
  }
}

const named_references: List<(Text, Char)> = [
  ("amp;", '&'),
  ("lt;", '<'),
  ("gt;", '>'),
  ("quot;", '"'),
  ("apos;", '\''),
]

const hex_digits = ascii_set("0123456789abcdefABCDEF")

// Reads what follows an &.
fn read_reference(edit input: Scanner) -> Char {
  for (name, char) in named_references {
    if input.eat(name) { return char }
  }

  if not input.eat("#") { fail Fault.bad_reference }
  radix = if input.eat("x") { 16 } else { 10 }
  char = numbered_char(input.eat_while(hex_digits), radix) else fail Fault.bad_reference
  if not (is_allowed(char) and input.eat(";")) { fail Fault.bad_reference }
  char
}

fn numbered_char(digits: Str, radix: Int) -> Char? {
  Char.of(try u32.of(try digits.parse_digits(radix)))
}

fn read_name(edit input: Scanner) -> Str {
  if not (input.peek() is some(first) and starts_name(first)) { fail Fault.bad_markup }
  input.eat_chars_while(char => starts_name(char) or continues_name(char))
}

// These two are from section 2.3 of XML 1.0.
fn starts_name(char: Char) -> Bool {
  char is 'a'..='z' | 'A'..='Z' | '_' | ':'
    or Int(char) is 0xc0..=0xd6 | 0xd8..=0xf6 | 0xf8..=0x2ff | 0x370..=0x37d | 0x37f..=0x1fff
    or Int(char) is 0x200c..=0x200d | 0x2070..=0x218f | 0x2c00..=0x2fef | 0x3001..=0xd7ff
    or Int(char) is 0xf900..=0xfdcf | 0xfdf0..=0xfffd | 0x10000..=0xeffff
}

fn continues_name(char: Char) -> Bool {
  char is '0'..='9' | '-' | '.' or Int(char) is 0xb7 | 0x300..=0x36f | 0x203f..=0x2040
}

fn require_next(edit input: Scanner, markup: Str) {
  if not input.eat(markup) { fail Fault.bad_markup }
}
