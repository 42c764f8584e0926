import test_tabs { css, open_tab, role }
import ./helpers/old_saves { old_shelf, old_trick }
import ./rules/samples

with test_tabs

test "a copied link brings a trick to another browser, once" {
  mine = open_tab("/")
  mine.click("Edit")
  mine.type("Name", "Überskip → 2")
  mine.type("Last frame for input 4", "30")
  mine.click("Save")
  mine.click("More")
  mine.click("Copy a link to this trick")
  (_, fragment) = (mine.copied() else "").cut('#')
  link = "/#{fragment else ""}"

  theirs = open_tab(link, browser: "friend")
  theirs.click("Add it")
  expect theirs.texts(css(".picker b")) == ["Überskip → 2"] and theirs.address() == "/"
  expect theirs.texts(css(".link-name"))[2] == "Air dash 29–30 after Jump"
  theirs.visit(link)
  theirs.click("Trick")
  expect theirs.count(role(:option)) == 4
}

test "a link that's declined adds nothing" {
  tab = open_tab("/#{encode(Trick { ..samples.triple_hop, name: "Other" })}")
  tab.click("Cancel")
  tab.click("Trick")
  expect tab.count(role(:option)) == 3
}

test "a link that's cut short says so" {
  tab = open_tab("/#{encode(samples.triple_hop).first_bytes(60)}")
  expect tab.is_visible("That link's trick can't be read. It may have been cut short.")
}

test "an old link still opens its trick and drill, even after that's been through the editor" {
  tab = open_tab("/")
  tab.store(:local, "shelf", old_shelf)
  if each(false, true) {
    tab.click("Edit")
    tab.click("Save")
  }

  tab.visit("/#trick={codec.base64_url(old_trick)}")
  expect tab.count(css("dialog")) == 0 and tab.texts(css(".picker b")) == ["Old"]
  expect tab.texts(css(".mode")) == ["1 frame of slack"]
  expect tab.name_of(css(".drill .pips")) == "2 of 3 in a row"
  tab.click("More")
  tab.click("Copy a link to this trick")
  expect (tab.copied() else "").ends_with("#trick={codec.base64_url(old_trick)}")
}
