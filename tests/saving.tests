import bytes { Bytes }
import codec
import crosswalk { EmptyValue, Identifier, Link }
import json { Json }
import ./helpers { link, table_of }

data Saved { links: List<Link> }
Saved is Json, Bytes

test "a table is restored from its links, with its queue in order" {
  table = table_of([
    link("a:1", "b:1"),
    link("a:1", "b:3", "invoice"),
    link("a:1", "b:2"),
    link("a:1", "c:1"),
    link("a:1", "b:1", "audit"),
  ])

  text = json.encode(Saved { links: table.accepted_links() + table.held_links() })
  restored = table_of(json.decode<Saved>(text).links)
  expect restored.rows() == table.rows() and restored.held_links() == table.held_links()
  expect restored.accepted_links() == table.accepted_links()
}

test "a table's links are saved as a plain list, with no record around them" {
  table = table_of([link("a:1", "b:1"), link("a:1", "b:2", "audit")])
  links = table.accepted_links() + table.held_links()
  expect json.decode<List<Link>>(json.encode(links)) == links
  expect bytes.try_decode<List<Link>>(bytes.encode(links)) == links
}

test "any links read back as they were written" (saved: Saved) {
  expect json.decode<Saved>(json.encode(saved)) == saved
  expect bytes.try_decode<Saved>(bytes.encode(saved)) == saved
}

// A round trip would miss a change to both the writer and the reader, which would strand old files.
test "every part of a link is saved exactly as it's spelled" {
  saved = Saved {
    links: [Link(Identifier("Shop: EU", " Kä-07 "), Identifier("", "\"W\"\n"), " Price List ")],
  }

  text = `{"links":[{"first":{"system":"","value":"\"W\"\n"},`
    + `"second":{"system":"Shop: EU","value":" Kä-07 "},"source":" Price List "}]}`
  expect json.encode(saved) == text
  expect json.decode<Saved>(text) == saved
}

test "bytes that were saved earlier are still read" {
  file = codec.from_hex("81247361831732257fc0904173828243949141624132828243949141614131")
    else panic("that's hex")
  expect bytes.try_decode<Saved>(file)?.links == [link("a:1", "b:2", "s")]
}

test "an earlier save with an empty value is still read, and that link can be skipped" {
  text = `[{"first":{"system":"shop","value":"A"},`
    + `"second":{"system":"wh","value":"1"},"source":"feed"},`
    + `{"first":{"system":"gtin","value":""},`
    + `"second":{"system":"shop","value":"A"},"source":"feed"},`
    + `{"first":{"system":"shop","value":"B"},`
    + `"second":{"system":"wh","value":"2"},"source":"feed"}]`
  hex = "63831732257fc09044666565648282439491427768413182824394914473686f704141"
    + "831732257fc090446665656482824394914473686f7041418282439491446774696e40"
    + "831732257fc09044666565648282439491427768413282824394914473686f704142"
  file = codec.from_hex(hex) else panic("that's hex")
  blank = link("gtin:", "shop:A")
  links: List<Link> = [link("shop:A", "wh:1"), blank, link("shop:B", "wh:2")]
  expect json.decode<List<Link>>(text) == links and bytes.try_decode<List<Link>>(file) == links
  expect json.encode(links) == text and bytes.encode(links) == file

  var table = table_of([])
  expect table.assert_link(links[0]) == :accepted
  expect table.assert_link(blank) fails EmptyValue { link: blank }
  expect table.assert_link(links[2]) == :accepted
}

test "a link that lacks a part isn't read" {
  text = each(
    `{"links":[{"first":{"system":"a","value":"1"},"second":{"system":"b","value":"1"}}]}`,
    `{"links":[{"first":{"system":"a","value":"1"},"second":{"system":"b"},"source":"feed"}]}`,
    `{"links":[{"first":{"system":"a","value":"1"},"source":"feed"}]}`,
  )

  expect json.try_decode<Saved>(text) is none
}
