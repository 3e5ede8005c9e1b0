// Just enough of XML to read StationXML: the elements, their attributes and their text.
import ./numbers { unreadable }

pub data Element { name: Text, parent: Text, tag: Text, line: Int, text: Text = "" }

// An empty element is one that's written as <Name/>.
pub type Event = opened(Element) | closed(Element) | empty(Element)

pub fn Element.attribute(self, name: Str) -> Text {
  tag = @tag.words().list().join(" ").replace("'", "\"")
  rest = tag.cut_text(" {name}=\"").1 else return ""
  rest.cut('"').0.trim()
}

pub fn scan(text: Str) -> List<Event> {
  var events = List<Event>(), open = List<Element>(), rest = text, line = 1
  while rest.cut('<') is (before, some(inside)) {
    line += line_breaks(before)
    (tag, some(after)) = inside.cut_text(ending_of(inside))
      else fail unreadable(line, "The text stops in the middle of a tag.")

    if tag.starts_with("/") {
      element = open.pop() else fail unreadable(line, "This closes an element that isn't open.")
      if element.name != name_of(tag) { fail never_closed(element) }
      events.push(:closed(Element { ..element, text: before.trim() }))
    } else if not (tag.starts_with("!") or tag.starts_with("?")) {
      element = Element { name: name_of(tag), parent: open.last()?.name else "", tag, line }
      if tag.ends_with("/") {
        events.push(:empty(element))
      } else {
        events.push(:opened(element))
        open.push(element)
      }
    }

    line += line_breaks(tag)
    rest = after
  }

  if open.last() is some(element) { fail never_closed(element) }
  events
}

fn never_closed(element: Element) -> numbers.Unreadable {
  unreadable(element.line, "<{element.name}> is never closed. Was all of it pasted?")
}

fn line_breaks(text: Str) -> Int { text.bytes.count(byte => byte == '\n') }

fn ending_of(tag: Str) -> Str {
  if tag.starts_with("!--") { "-->" } else if tag.starts_with("![CDATA[") { "]]>" } else { ">" }
}

// Drops any namespace.
fn name_of(tag: Str) -> Text {
  whole = (tag.strip_prefix("/") else tag.strip_suffix("/") else tag).words().list().first() else ""
  whole.cut(':').1 else whole
}
