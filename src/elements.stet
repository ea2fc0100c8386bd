// Reads XML into a tree of elements, which is all that an export needs.
import scan { LineIndex, Scanner }
import unicode
import ./xml_tokens { Fault, Tag }

pub data Element {
  name: Str,  // without its prefix
  line: Size,
  attributes: Map<Text, Text>,
  text: Text,  // trimmed, and without the text of the elements inside it
  children: List<Element>,
}

pub data Malformed { line: Size, kind: Fault }

// `namespaces` has the xmlns attributes of the open elements, from the outermost in.
type Reader { input: Scanner, lines: LineIndex, namespaces: List<(Text, Text)> = [] }

// Returns the root, with this many levels of elements below it. Deeper ones are checked but left
// out, and so are those in another namespace than their parent's. A DOCTYPE is refused.
pub fn parse(text: Str, levels: Size) -> Element {
  var reader = Reader { input: scan.new(text), lines: LineIndex(text) }
  reader.read_document(levels) catch fault {
    is_cut_short = fault == :bad_markup and reader.input.is_at_end()
    line = reader.lines.line_at(reader.input.offset())
    fail Malformed { line, kind: if is_cut_short { :cut_short } else { fault } }
  }
}

fn Reader.read_document(edit self, levels: Size) -> Element {
  _ = @input.eat_chars_while(xml_tokens.is_allowed)
  if not @input.is_at_end() { fail Fault.bad_character }
  @input = scan.new(@input.text)

  xml_tokens.skip_declaration(edit @input)
  xml_tokens.skip_padding(edit @input)
  :open(tag) = xml_tokens.next(edit @input) else fail Fault.outside_root
  root = @read_element(tag, levels)
  xml_tokens.skip_padding(edit @input)
  if not @input.is_at_end() { fail Fault.outside_root }
  root
}

// Reads the element that this tag has just opened, up to its end.
fn Reader.read_element(edit self, take tag: Tag, levels: Size) -> Element {
  outer_count = @namespaces.size
  for key, value in tag.attributes {
    if key.starts_with("xmlns") { @namespaces.push((key, value)) }
  }

  namespace = @namespace_of(tag)
  var text = "", children = List<Element>()
  while not tag.is_empty {
    match xml_tokens.next(edit @input) {
      :text(part) => text.add(part)
      :reference(char) => text.push_char(char)
      :open(child) if levels > 0 and @namespace_of(child) == namespace =>
        children.push(@read_element(child, levels - 1))
      :open(child) => @skip_element(child)
      :close(name) if name == tag.name => break
      :close(_) => fail Fault.mismatched_tag
    }
  }

  @namespaces.truncate(outer_count)
  (first, rest) = tag.name.cut(':')
  Element {
    name: rest else first,
    line: @lines.line_at(tag.offset),
    attributes: tag.attributes,
    text: unicode.trim(text),
    children,
  }
}

// This doesn't recurse, so the element may be nested to any depth.
fn Reader.skip_element(edit self, tag: Tag) {
  if tag.is_empty { return }
  var unclosed: List<Str> = [tag.name]
  while not unclosed.is_empty() {
    match xml_tokens.next(edit @input) {
      :open(inner) => if not inner.is_empty { unclosed.push(inner.name) }
      :close(name) => if unclosed.pop() != name { fail Fault.mismatched_tag }
      :text(_) | :reference(_) => {}
    }
  }
}

// A prefix that isn't declared stands for a namespace of its own.
fn Reader.namespace_of(self, tag: Tag) -> Text {
  (prefix, rest) = tag.name.cut(':')
  key = if rest is none { "xmlns" } else { "xmlns:{prefix}" }
  if tag.attributes.get(key) is some(own) { return own }
  (_, inherited) = @namespaces.last_where(((declared, _)) => declared == key) else return key
  inherited
}

pub fn Element.attribute(self, name: Str) -> Str? { unicode.trim(try @attributes.get(name)) }

pub fn Element.child(self, name: Str) -> read Element? {
  @children.first_where(child => child.name == name)
}

// Returns the text of the first child with this name, which is blank if there's none.
pub fn Element.text_of(self, name: Str) -> Str {
  child = @child(name) else return ""
  child.text
}
