fn Element.outline(self) -> Text {
  "{@name}:{@line}[{@text}]({@children.map(child => child.outline()).join(" ")})"
}

test "each element has its own text, its line and its children" {
  root = parse("<?xml version='1.0'?>\r\n<a> x<b>y</b>\n<c/>z </a>\n<!-- end -->", 1)
  expect root.outline() == "a:2[x\nz](b:2[y]() c:3[]())"
  expect root.text_of("b") == "y" and root.text_of("d") == ""
}

test "references, CDATA and comments are resolved" {
  root = parse("<a b=' 1 &lt; 2'>M&#228;<!-- x -->ki &amp; <![CDATA[<Oy>]]></a>", 0)
  expect root.text == "Mäki & <Oy>"
  expect root.attribute("b") == "1 < 2" and root.attribute("c") is none
}

test "a prefix makes no difference, but another namespace does" {
  root = parse("<p:a xmlns:p='u' xmlns:q='v' q:n='1'><q:b>1</q:b><b xmlns='u'>2</b></p:a>", 1)
  expect root.outline() == "a:1[](b:1[2]())"
  expect root.attribute("n") is none
}

test "deeper levels are left out, however deep they go" {
  nested = "<c>x".repeat(100_000) + "</c>".repeat(100_000)
  expect parse("<a><b>{nested}</b></a>", 1).outline() == "a:1[](b:1[]())"
}

test "malformed XML is refused with its line, even where it would be left out" {
  bad = each("<b></c>", "&nbsp;", "<b c=1/>", "<b c='1' c='2'/>", "</a><a>", "</a>x<a>", "\u{1b}")
  expect parse("<a>\n{bad}</a>", each(0, 1)) fails Malformed { line: 2, .. }
  expect parse("\n<!DOCTYPE a><a/>", 0) fails Malformed { line: 2, kind: :doctype }
}

test "XML that's cut short anywhere is refused" {
  text = "<?xml version='1.0'?><!-- c --><a b='1'><c>x&amp;</c><![CDATA[y]]><d/></a>"
  expect parse(text[..each(0..text.size)], each(0, 1)) fails Malformed { line: 1, .. }
}
