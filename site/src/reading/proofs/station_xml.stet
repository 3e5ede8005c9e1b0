// What the proofs say of a Reader that's partway through a document.
part of station_xml

spec fn Reader.holds(self, pole: Root) -> Bool {
  pole.is_in(@stage.poles) or @channel.lists(pole) or any it in @finished { it.lists(pole) }
}

spec fn Reader.remembers(self, part: Element) -> Bool {
  @parts.has(part) or any pole: Root { gives(part, pole) and @holds(pole) }
}

spec fn Reader.is_analog(self) -> Bool {
  @stage.filter != :digital and @channel.is_analog() and every it in @finished { it.is_analog() }
}

// No pole has been lost, or made digital.
spec fn Reader.follows(self, earlier: Reader) -> Bool {
  @parts == earlier.parts
    and (every pole: Root {
      if earlier.holds(pole) { @holds(pole) }
    })
    and (if earlier.is_analog() { @is_analog() })
}
