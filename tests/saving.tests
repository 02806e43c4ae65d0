import bytes { Bytes }
import codec
import crosswalk { Identifier, Link }
import json { Json }
import ./helpers { link, table_of }

data Saved { links: List<Link> }
Saved is Json, Bytes

test "a table is restored from its links, with its queue in order" {
  table = table_of([
    link("a:1", "b:1"),
    link("a:1", "b:3", "invoice"),
    link("a:1", "b:2"),
    link("a:1", "c:1"),
    link("a:1", "b:1", "audit"),
  ])

  text = json.encode(Saved { links: table.accepted_links() + table.held_links() })
  restored = table_of(json.decode<Saved>(text).links)
  expect restored.rows() == table.rows() and restored.held_links() == table.held_links()
  expect restored.accepted_links() == table.accepted_links()
}

test "a table's links are saved as a plain list, with no record around them" {
  table = table_of([link("a:1", "b:1"), link("a:1", "b:2", "audit")])
  links = table.accepted_links() + table.held_links()
  expect json.decode<List<Link>>(json.encode(links)) == links
  expect bytes.try_decode<List<Link>>(bytes.encode(links)) == links
}

test "any links read back as they were written" (saved: Saved) {
  expect json.decode<Saved>(json.encode(saved)) == saved
  expect bytes.try_decode<Saved>(bytes.encode(saved)) == saved
}

// A round trip would miss a change to both the writer and the reader, which would strand old files.
test "every part of a link is saved exactly as it's spelled" {
  saved = Saved {
    links: [Link(Identifier("Shop: EU", " Kä-07 "), Identifier("", "\"W\"\n"), " Price List ")],
  }

  text = `{"links":[{"first":{"system":"","value":"\"W\"\n"},`
    + `"second":{"system":"Shop: EU","value":" Kä-07 "},"source":" Price List "}]}`
  expect json.encode(saved) == text
  expect json.decode<Saved>(text) == saved
}

test "bytes that were saved earlier are still read" {
  file = codec.from_hex("81247361831732257fc0904173828243949141624132828243949141614131")
    else panic("that's hex")
  expect bytes.try_decode<Saved>(file)?.links == [link("a:1", "b:2", "s")]
}

test "a link that lacks a part isn't read" {
  text = each(
    `{"links":[{"first":{"system":"a","value":"1"},"second":{"system":"b","value":"1"}}]}`,
    `{"links":[{"first":{"system":"a","value":"1"},"second":{"system":"b"},"source":"feed"}]}`,
    `{"links":[{"first":{"system":"a","value":"1"},"source":"feed"}]}`,
  )

  expect json.try_decode<Saved>(text) is none
}
