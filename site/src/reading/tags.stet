// Just enough of XML to read StationXML: the elements, their attributes and their text.
import ./numbers { unreadable }

pub data Element { name: Text, parent: Text, tag: Text, line: Int, text: Text = "" }

// An empty element is one that's written as <Name/>.
pub type Event = opened(Element) | closed(Element) | empty(Element)

pub fn Element.attribute(self, name: Str) -> Text {
  tag = @tag.words().list().join(" ").replace("'", "\"")
  rest = tag.cut_text(" {name}=\"").1 else return ""
  rest.cut('"').0.trim()
}

pub fn scan(text: Str) -> List<Event> {
  var events = List<Event>(), open = List<Element>(), rest = text, line = 1

  // The text since the last tag, less any comments.
  var words = ""
  while rest.cut('<') is (before, some(inside)) {
    line += line_breaks(before)
    words.add(before)
    (tag, some(after)) =
      cut_tag(inside, line) else fail unreadable(line, "The text stops in the middle of a tag.")

    if tag.starts_with("/") {
      element = open.pop() else fail unreadable(line, "This closes an element that isn't open.")
      if element.name != name_of(tag) { fail never_closed(element) }
      if events.last() is not some(:opened(_)) { refuse_stray(words, line) }
      events.push(:closed(Element { ..element, text: words.trim() }))
      words.clear()
    } else if not (tag.starts_with("!") or tag.starts_with("?")) {
      refuse_stray(words, line)
      words.clear()
      element = Element { name: name_of(tag), parent: open.last()?.name else "", tag, line }
      if tag.ends_with("/") {
        events.push(:empty(element))
      } else {
        events.push(:opened(element))
        open.push(element)
      }
    }

    line += line_breaks(tag)
    rest = after
  }

  if open.last() is some(element) { fail never_closed(element) }
  refuse_stray(rest, line + line_breaks(rest))
  events
}

// StationXML has no text between its elements, so any that's there could be a pole in another form.
fn refuse_stray(words: Str, last_line: Int) {
  start = words.bytes.find_where(byte => not byte.is_space()) else return
  fail unreadable(
    last_line - line_breaks(words[start..]),
    "This text isn't in an element of its own. Remove it, or make it a <!-- comment -->.",
  )
}

fn never_closed(element: Element) -> numbers.Unreadable {
  unreadable(element.line, "<{element.name}> is never closed. Was all of it pasted?")
}

fn line_breaks(text: Str) -> Int { text.bytes.count(byte => byte == '\n') }

fn cut_tag(inside: Str, line: Int) -> (Str, Str?) {
  if inside.starts_with("!--") { return inside.cut_text("-->") }
  if inside.starts_with("![CDATA[") { return inside.cut_text("]]>") }
  if inside.starts_with("!") or inside.starts_with("?") { return inside.cut('>') }
  var quote: u8? = none, unquoted = List<u8>()
  for i, byte in inside.bytes {
    if quote is some(mark) {
      if byte == mark { quote = none }
    } else if byte is '"' | '\'' {
      quote = byte
    } else if byte == '>' {
      refuse_stray_words(unquoted.utf8_lossy(), line)
      return (inside[..i], inside[i + 1..])
    } else {
      unquoted.push(byte)
    }
  }

  (inside, none)
}

// Outside its quotes, a tag has its own name, and then one name for each equals sign.
fn refuse_stray_words(unquoted: Str, line: Int) {
  names = unquoted.replace("=", " ").replace("/", " ").words().list().size
  if names > 1 + unquoted.bytes.count(byte => byte == '=') {
    fail unreadable(line, "This tag has words in it that aren't attributes.")
  }
}

// Drops any namespace.
fn name_of(tag: Str) -> Text {
  whole = (tag.strip_prefix("/") else tag.strip_suffix("/") else tag).words().list().first() else ""
  whole.cut(':').1 else whole
}
