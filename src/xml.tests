// Shows each element as name(attributes)text[children].
fn outline(document: Str) -> Text {
  parse(document)
    .map(element => {
      attributes = element.attributes.map(((name, value)) => "{name}={value}").join(",")
      children = element.children.map(child => "{child}").join(",")
      "{element.name}({attributes}){element.text}[{children}]"
    })
    .join(" ")
}

test outline {
  "<a/>"                                   => "a()[]"
  "\n<a >x<b>y<c /></b\n>z<b/></a>\r\n"    => "a()xz[1,3] b()y[2] c()[] b()[]"
  `<a b = "it's" c='"/>' d=""/>`           => `a(b=it's,c="/>,d=)[]`
  "<ns:é-1.x _y='ж'/>"                     => "ns:é-1.x(_y=ж)[]"
  "<a>&lt;&gt;&amp;&quot;&apos;]]&gt;</a>" => `a()<>&"']]>[]`
  "<a>&#65;&#x00e9;&#x1F600;</a>"          => "a()Aé😀[]"
  "<a b='&amp;lt;'>&amp;lt;&#38;#65;</a>"  => "a(b=&lt;)&lt;&#65;[]"
  "<a>1<![CDATA[&lt;</a>]]]]>>2</a>"       => "a()1&lt;</a>]]>2[]"
  "<a b='\u{1b}&#0;'>\u{0}&#27;\u{7f}</a>" => "a(b=\u{1b}\u{0})\u{0}\u{1b}\u{7f}[]"
  "<a b='1\t2\r\n3'>1\r2\r\n</a>"          => "a(b=1\t2\r\n3)1\r2\r\n[]"
}

table Prolog   | text: Str {
  mark         | "\u{feff}"
  declaration  | "\u{feff}<?xml version='1.0' encoding=\"UTF-16\" ?>\n"
  remarks      | "<?xml-stylesheet href='<b/>'?><!-- <b/> -->\n<?c?><!---->"
  external     | `<!DOCTYPE b SYSTEM "b>[.dtd"><!-- c -->`
  declarations | `<!DOCTYPE a [<!ATTLIST a b CDATA "c"><!ENTITY lt ']><b/>'><!-- it's ]> --><?p "?> ]>`
}

test "what comes before the root is passed over, and isn't used" {
  expect outline("{each(Prolog.all).text}<a>&lt;</a>") == "a()<[]"
}

test "comments and processing instructions aren't text" {
  expect outline("<a>1<!-- <b/> & - -->2<?c <b/>?>3</a><!-- 4 --> <?d?>") == "a()123[]"
}

fn complaint(document: Str) -> Text {
  _ = parse(document) catch e { return e.message }
  "accepted"
}

test complaint {
  ""                                         => "it's cut short"
  "log"                                      => "expected <"
  "<1/>"                                     => "expected a name"
  "<a>1 < 2</a>"                             => "expected a name"
  "<a><b></a></b>"                           => "expected </b>"
  "<a></ab>"                                 => "expected </a>"
  "<a/><a/>"                                 => "expected nothing after the root"
  "<a/>\u{0}"                                => "expected nothing after the root"
  "<a b/>"                                   => "expected ="
  "<a b=1/>"                                 => `expected "`
  "<a b='<'/>"                               => "expected '"
  "<a b='1'c='2'/>"                          => "expected >"
  "<a b='1' c='2' b='1'/>"                   => "an attribute is given twice"
  "<a>]]></a>"                               => "]]> is outside CDATA"
  "<a>this & that</a>"                       => "expected ;"
  "<a b='&nbsp;'/>"                          => "unknown escape &nbsp;"
  "<a>&#;</a>"                               => "unknown escape &#;"
  "<a>&#X41;</a>"                            => "unknown escape &#X41;"
  "<a>&#xd800;</a>"                          => "unknown escape &#xd800;"
  "<a>&#xffff;</a>"                          => "unknown escape &#xffff;"
  "<a>&#x110000;</a>"                        => "unknown escape &#x110000;"
  "<a>&#x100000041;</a>"                     => "unknown escape &#x100000041;"
  "<a>\u{fffe}</a>"                          => "XML has no such character"
  "<a><!-- -- --></a>"                       => "expected >"
  "<a/><!-- b"                               => "it's cut short"
  "<a><?b=?></a>"                            => "expected ?>"
  "<?xml version='1.0'><a/>"                 => "expected ?>"
  "\n<?xml version='1.0'?><a/>"              => "<?xml can only begin the file"
  "<!DOCTYPE a <a><b/>"                      => "expected the DOCTYPE's end"
  "<a><!DOCTYPE a></a>"                      => "expected a name"
  "<!DOCTYPE a [<!ENTITY b 'c'>]><a>&b;</a>" => "unknown escape &b;"
}

const sample = """
  <?xml version="1.0"?><!DOCTYPE a [<!ENTITY b "c">]>
  <a b="&lt;" c='d'>x &#65;<e/><![CDATA[</a>]]><!-- </a> --><?p </a>?><f></f ></a>
  """

test "a document that's cut anywhere is refused" {
  expect parse(sample) succeeds
  expect parse(sample[..each(0..sample.size)]) fails scan.ParseError { .. }
}

test "elements nest to any depth" {
  expect parse("<a>".repeat(100_000) + "</a>".repeat(100_000)).size == 100_000
}

test root_name {
  "\u{feff}<?xml version='1.0'?><!DOCTYPE b><!-- <c> --><a>" => "a"
  "<a/><b"       => "a"
  "<a\nb="       => "a"
  ""             => none
  "log <a>"      => none
  "<!-- <a>"     => none
  "<a"           => none
  "<a\n"         => none
  "<a\u{0}\u{0}" => none
}

test "the root's name is found in other encodings" {
  expect root_name(concat(["<!-- caf", [0xe9], " --><a>", [0xe9]])) == "a"
  expect root_name([0xff, 0xfe, '<', 0, 'a', 0, '>', 0]) == "a"
  expect root_name([0xfe, 0xff, 0, '<', 0, 'a', 0, '>', 0]) == "a"
}
