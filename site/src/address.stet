// The page's address, which names the ship that's in the dock, as in `?ship=12`.
import router
import ./commands
import ./game
import ./rules/fleet { ShipNumber }

pub fn linked_ship() -> ShipNumber? { ShipNumber.of(try router.query("ship")?.to_int()) }

pub fn name_ship(number: ShipNumber) { router.replace("?ship={number}") }

// Back and Forward can change the address without loading the page again.
task follow_the_address {
  restart on router.url

  if linked_ship() is some(number) and number != game.current.ship.number {
    commands.close_popup()
    game.bring_in(number)
  }
}
