import test_tabs { open_tab }

with test_tabs

test "an address with no storm, or a bad one, opens a Spark" {
  tab = open_tab(each("/", "/?storm=drizzle-3", "/?storm=squall-0"))
  expect tab.address().starts_with("/?storm=spark-")
  expect tab.is_visible("4 stretches and 1 fork, from top to ground")
}

test "a valid chase outranks a storm in the address, and an invalid one is ignored" {
  (address, named, is_chase) = each(
    ("/?chase=9999&storm=spark-2", "/?chase=9999", true),
    ("/?chase=0&storm=spark-2", "/?storm=spark-2", false),
    // A test's first random storm is always number 2870.
    ("/?chase=10000", "/?storm=spark-2870", false),
    ("/?chase=x", "/?storm=spark-2870", false),
  )
  tab = open_tab(address)
  expect tab.address() == named and tab.is_visible("Storm 1 of 4") == is_chase
}

test "Back from a fragment doesn't leave the last storm's name in the address" {
  tab = open_tab("/?storm=spark-1")
  tab.visit("/?storm=spark-1#sky")
  tab.click("Squall")
  playing = tab.address()
  tab.back()
  expect tab.is_visible("8 stretches and 2 forks, from top to ground") and tab.address() == playing
}
