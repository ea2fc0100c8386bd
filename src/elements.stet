// Reads XML into a tree of elements, which is all that an export needs.
import scan
import unicode
import xml

pub data Element {
  name: Str,
  line: Size,
  attributes: List<(Text, Text)>,
  text: Text,  // trimmed, and without the text of the elements inside it
  children: List<Element>,
}

pub data Malformed { line: Size, kind: xml.ErrorKind }

// Returns the root, with this many levels of elements below it. Deeper ones are checked but left
// out, and so are those in another namespace than their parent's. A DOCTYPE is refused.
pub fn parse(text: Str, levels: Size) -> Element {
  var reader = xml.new_reader(text, xml.Limits { max_depth: Int.max_value(), skip_doctype: false })
  {
    _ = reader.next()
    root = read_element(edit reader, scan.LineIndex(text), levels)
    _ = reader.next()  // This fails if anything but comments follows the root.
    root
  } catch e {
    fail Malformed { line: e.line, kind: e.kind }
  }
}

// Reads the element that has just been opened, up to its end.
fn read_element(edit reader: xml.Reader, lines: scan.LineIndex, levels: Size) -> Element {
  name = reader.local_name
  namespace = reader.uri_id
  line = lines.line_at(reader.tag_offset())
  var attributes = List<(Text, Text)>(), text = "", children = List<Element>()
  for each in reader.attributes() { attributes.push((each.qualified_name, each.value)) }

  while reader.next() is some(event) {
    match event {
      :text => text.add(reader.text())
      :open if levels > 0 and reader.uri_id == namespace =>
        children.push(read_element(edit reader, lines, levels - 1))
      :open => _ = reader.inner_text()
      :close => break
    }
  }

  Element { name, line, attributes, text: unicode.trim(text), children }
}

pub fn Element.attribute(self, name: Str) -> Str? {
  (_, value) = try @attributes.first_where(((key, _)) => key == name)
  unicode.trim(value)
}

pub fn Element.child(self, name: Str) -> read Element? {
  @children.first_where(child => child.name == name)
}

// Returns the text of the first child with this name, which is blank if there's none.
pub fn Element.text_of(self, name: Str) -> Str {
  child = @child(name) else return ""
  child.text
}
