// The voyage that's being played.
import router
import ../rules/balance { balance }
import ../rules/voyage { Voyage, VoyageNumber, voyage_count }
import ./day

pub var number = number_in_address() else (1 + Random.below(voyage_count))

pub live voyage = Voyage(@number)
pub live ship_balance = balance(@voyage, day.tick)

fn number_in_address() -> VoyageNumber? {
  VoyageNumber.of(try (try router.query("voyage")).to_int())
}

// The address names the voyage, so that it can be sent to a friend.
task keep_address {
  restart on @number

  router.replace("?voyage={@number}")
}
