import crosswalk { Link }
import json { Json }
import ./helpers { link, table_of }

data Saved { links: List<Link> }
Saved is Json

test "a table is restored from its links, with its queue in order" {
  table = table_of([link("a:1", "b:1"), link("a:1", "b:3"), link("a:1", "b:2"), link("a:1", "c:1")])
  text = json.encode(Saved { links: table.accepted_links() + table.held_links() })
  restored = table_of(json.decode<Saved>(text).links)
  expect restored.rows() == table.rows() and restored.held_links() == table.held_links()
}

test "a link's ends are read in either order" {
  text = `{"links":[{"first":{"system":"b","value":"1"},"second":{"system":"a","value":"1"},"source":"feed"}]}`
  expect json.decode<Saved>(text).links == [link("a:1", "b:1")]
}
