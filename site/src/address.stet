// The page's address, which names the storm or the chase so that it can be shared.
import router
import ./play { Name }
import ./storm

// A valid chase outranks a storm. Returns none if the address has neither.
pub fn named() -> Name? {
  if storm.read_number(router.query("chase") else "") is some(number) { return :chase(number) }
  :single(try storm.named(router.query("storm") else ""))
}

// This draws nothing. While it's on the page, the address has just this name.
pub view Address(name: Name) {
  task put_name_in_address {
    restart on name, router.url

    match name {
      :single(storm) => router.replace("?storm={storm.name()}")
      :chase(number) => router.replace("?chase={number}")
    }
  }
}
