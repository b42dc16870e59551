// Carries out the requests that change the shop, and words their replies.
import ./protocol { Command }
import ./shop { Shop }

pub fn run(edit shop: Shop, command: Command) -> Text {
  match command {
    :add(ticket, description) => {
      shop.add(ticket, description)
      "OK"
    }
  }
}
