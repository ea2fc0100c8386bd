fn read_all(text: Str) -> Text {
  var input = scan.new(text), seen = ""
  skip_declaration(edit input)
  while not input.is_at_end() {
    seen.add(match next(edit input) {
      :open(tag) => "({tag.name}{tag.attributes.map((key, value) => " {key}={value}").join("")}"
      :close(name) => "{name})"
      :text(part) => "{part}"
      :reference(char) => "{char}"
    })
  }

  seen
}

test "a tag may have any spacing, either quote and any name that XML allows" {
  expect read_all("<ä-1.b\n x = '\">' y=\"'&#x41;\"\t></ä-1.b >") == "(ä-1.b x=\"> y='Aä-1.b)"
}

test "text keeps what only looks like markup" {
  expect read_all("a]]b>&lt;&gt;&quot;&apos;&amp;lt;&#x1F600;<![CDATA[&x<!--]]]>")
    == "a]]b><>\"'&lt;😀&x<!--]"
}

test "declarations, comments and processing instructions are skipped" {
  opening = each("", "<?xml version='1.0' encoding='x' standalone='no' ?>", "<?xml-style a?>")
  expect read_all("{opening}<!-- <b> - & --><?p <b>?><?p?>a") == "a"
}

test "bad markup is refused" {
  tags = ["< a>", "<1>", "<a b>", "<a b='<'>", "<a b='1'c='2'>", "<a/ >", "</a b>", "<!a>", "]]>"]
  asides = [
    "<!-- -- -->",
    "<!-- --->",
    "<?xml?>",
    "<?xml a='1'?>",
    "a<?XML version='1.0'?>",
    "<?p<?>",
  ]
  expect read_all(each(tags[..] + asides)) fails Fault.bad_markup
}

test "a bad reference is refused, in text or in an attribute" {
  bad = each(
    "& ",
    "&amp",
    "&auml;",
    "&#;",
    "&#6a;",
    "&#X41;",
    "&#0;",
    "&#xd800;",
    "&#xffff;",
    "&#{"9".repeat(30)};",
  )
  expect read_all(each(bad, "<a b='{bad}'>")) fails Fault.bad_reference
}

test "a bad declaration is refused" {
  rest = each("x", "0' encoding='UTF 8", "0' standalone='1", "0' standalone='no' encoding='x")
  expect read_all("<?xml version='1.{rest}'?>a") fails Fault.bad_markup
}
